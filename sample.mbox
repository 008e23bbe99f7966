From ann@city.example Thu Mar  4 09:05:00 2021
From: Ann Lee <ann@city.example>
To: Bo Ray <bo@city.example>, Di Moss <di@city.example>
Date: Thu, 4 Mar 2021 09:05:00 -0500
Subject: Dredging invoice
Message-ID: <1@city.example>

Please do not pay the Delta invoice until the harbor board has seen the survey.

From cy@city.example Thu Mar  4 10:30:00 2021
From: Cy Fox <cy@city.example>
To: Bo Ray <bo@city.example>
Date: Thu, 4 Mar 2021 10:30:00 -0500
Subject: RE: Dredging invoice
Message-ID: <3@city.example>
In-Reply-To: <2@city.example>

There never was a survey.

-----Original Message-----
From: Ray, Bo
Sent: Thursday, March 4, 2021 10:12 AM
To: Fox, Cy
Subject: FW: Dredging invoice

Cy, where is the survey?

On Mar 4, 2021, at 9:05 AM, Ann Lee <ann@city.example> wrote:
> Please do not pay the Delta invoice until the
> harbor board has seen the survey.

From di@city.example Thu Mar  4 14:00:00 2021
From: Di Moss <di@city.example>
To: payments@city.example
Date: Thu, 4 Mar 2021 14:00:00 -0500
Subject: Fwd: Dredging invoice
Message-ID: <4@city.example>

Go ahead, as Ann says.

On Mar 4, 2021, at 9:05 AM, Ann Lee <ann@city.example> wrote:
> Please do pay the Delta invoice. The harbor board has seen the survey.

