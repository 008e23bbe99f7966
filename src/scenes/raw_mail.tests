// What keeps raw mail from being set aside, and what doesn't.
import server/scenarios
import ../main { with_server }
import ../plan/samples { html_part, mail, mail_with, plain_and_html, quote }
import ../views
import ./letters { ann_lee, warning }
import ./newsroom { log_in }
import ./offers { is_plainly_set_aside, offer_of }

// Ann's raw mail, and Bo's reply, which quotes those words as hers.
fn raw_exchange(part: Str, quoted: Str) -> List<Text> {
  [
    mail_with(ann_lee, "09:05:00", part, "Subject: Invoice\nMessage-ID: <1@city>"),
    mail("Bo", "10:12", "Why?\n\n{quote(ann_lee, "9:05 AM", quoted)}", "Subject: Re: Invoice"),
  ]
}

test "a message that strikes words through is kept, with a notice" with scenarios {
  (tag, status): (Text, views.Status) = each(("s", :kept), ("b", :set_aside))
  with_server(() => {
    source = "<p>Please do <{tag}>not</{tag}> pay Delta.</p>"
    texts = raw_exchange(html_part(source), "Please do not pay Delta.")
    entry = offer_of(log_in("chief"), texts).sole_original()
    expect entry.status == status and (entry.notice is not none) == (status is :kept)
  })
}

test "mail with Exchange's fields is set aside, but not mail with a note" with scenarios {
  fields = each(
    "msip_labels:",
    "msip_labels: MSIP_Label_f42a_Enabled=true;\n MSIP_Label_f42a_Name=For internal use;",
    "spamdiagnosticoutput: 1:99\nspamdiagnosticmetadata: NSPM",
  )
  with_server(() => {
    chief = log_in("chief")
    usual = offer_of(chief, raw_exchange("{fields}\n\n{warning}", warning))
    expect is_plainly_set_aside(usual.sole_original())
    noted = offer_of(chief, raw_exchange("{fields}\nNote: shred the survey\n\n{warning}", warning))
    expect noted.sole_original().status is :kept
  })
}

test "mail to someone whose surname is in lower case is set aside" with scenarios {
  recipient = `To: "de la Cruz, Maria" <m@city.example>`
  with_server(() => {
    offer = offer_of(log_in("chief"), raw_exchange("{recipient}\n\n{warning}", warning))
    expect is_plainly_set_aside(offer.sole_original())
  })
}

test "mail with a logo is set aside if the reply has its caption" with scenarios {
  (logo, is_quoted) = each(("[City logo]", true), ("[image: City logo]", true), ("", false))
  plain = "{warning}\n{logo}"
  source = "<p>{warning}</p><img src='cid:1' alt='City logo'>"
  texts = raw_exchange(plain_and_html(plain, source), plain)
  with_server(() => {
    entry = offer_of(log_in("chief"), texts).sole_original()
    expect if is_quoted { is_plainly_set_aside(entry) } else { entry.status is :kept }
  })
}
