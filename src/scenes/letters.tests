// Mail that the tests in this folder share.
import ../plan/samples { disclaimer, mail, mail_with, printed, quote, request }
import ../state { Boilerplate }

pub const asked = mail("Ann", "09:05", request)
pub const why = "Why?\n{quote("Ann", "09:05", request)}"
pub const questioned = mail("Bo", "10:00", why)
pub const answered = mail("Cy", "10:10", "It's due.\n{quote("Bo", "10:00", why)}")

pub const misquoted =
  mail("Di", "10:20", "No.\n{quote("Ann", "09:05", request.replace("500", "5000"))}")

pub const ann_lee = "Ann Lee <ann@city.example>"
pub const warning = "Please do not pay the Delta invoice."

pub fn anns_raw(part: Str) -> Text { mail_with(ann_lee, "09:05:00", part, "Subject: Invoice") }

pub fn anns_saying(body: Str) -> Text {
  printed("Lee, Ann", "9:05 AM", body, "To: Ray, Bo\nSubject: Invoice")
}

pub const anns = anns_saying(warning)

pub fn bos_ending(last: Str) -> Text {
  printed("Ray, Bo", "10:12 AM", "I will hold it.\n\n{last}", "To: Lee, Ann\nSubject: RE: Invoice")
}

pub fn bos_quoting(quoted: Str) -> Text { bos_ending("-----Original Message-----\n{quoted}") }

// Ann's upload, and Bo's reply, which quotes that body as hers.
pub fn with_reply(own: Str, quoted: Str) -> List<Text> { [own, bos_quoting(anns_saying(quoted))] }

pub const bos = bos_quoting(anns)

pub fn cys_ending(last: Str) -> Text {
  printed("Fox, Cy", "11:31 AM", "Noted, thanks.\n\n{last}", "To: Lee, Ann\nSubject: RE: Invoice")
}

pub fn cys_quoting(quoted: Str) -> Text { cys_ending("-----Original Message-----\n{quoted}") }

pub const city = `CITY-{n}`

pub const with_disclaimer = Boilerplate { passages: [disclaimer] }
pub const bos_disclaimed = "{bos}\n\nThis message may be\na public record."
