Return-Path: <jdoe@acme.example>
Received: from jdoe-laptop.acme.example ([203.0.113.7])
	by mx.paper.example for <tips@paper.example>; Tue, 5 Jan 2027 09:14:03 -0500
From: =?utf-8?Q?Jane_Do=C3=A9?= <jdoe@acme.example>
To: tips@paper.example
Date: Tue, 5 Jan 2027 09:14:00 -0500
Subject: Fwd: the river samples
Message-ID: <77@jdoe-laptop.acme.example>
References: <41@hq.acme.example>
X-Mailer: AcmeMail 9
MIME-Version: 1.0
Content-Type: multipart/mixed; boundary="jdoe-laptop-1"

--jdoe-laptop-1
Content-Type: text/plain; charset=iso-8859-1
Content-Transfer-Encoding: quoted-printable

The real numbers are in jdoe-readings.csv. See what I was told to do.
Don't write to jdoe@acme.example, they read it.

--jdoe-laptop-1
Content-Type: text/csv; name="jdoe-readings.csv"
Content-Disposition: attachment; filename="jdoe-readings.csv"
Content-Transfer-Encoding: base64

c2l0ZSxwcG0Kbm9ydGgsNDEwCg==
--jdoe-laptop-1
Content-Type: message/rfc822

From: Pat Boss <pboss@acme.example>
To: jdoe@acme.example
Date: Mon, 4 Jan 2027 17:40:00 -0500
Subject: the river samples
Message-ID: <41@hq.acme.example>
Content-Type: multipart/related; boundary="hq-2"

--hq-2
Content-Type: text/html; charset=utf-8

<p>Report 41, not 410.</p><img src="cid:logo@hq.acme.example">

--hq-2
Content-Type: image/gif
Content-ID: <logo@hq.acme.example>
Content-Transfer-Encoding: base64

R0lGODlhAQABAAAAACH5BAEKAAEALAAAAAABAAEAAAICTAEAOw==
--hq-2--

--jdoe-laptop-1
Content-Type: application/ms-tnef; name="winmail.dat"
Content-Transfer-Encoding: base64

eJ8+IgAA
--jdoe-laptop-1--
