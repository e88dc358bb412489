From ann@example.com Wed Jan  6 11:30:00 2027
Received: from mail.example.com by desk.example; Wed, 6 Jan 2027 11:30:00 +0000
Message-ID: <series@example.com>
From: Ann Lee <ann@example.com>
Subject: Monthly payments

Contract: A-1001
Amount: $6,000.00
Payments: 6
Every: month
First payment: 2027-01-15

From ann@example.com Mon Jan  4 09:15:00 2027
Received: from mail.example.com by desk.example; Mon, 4 Jan 2027 09:15:00 +0000
Message-ID: <roof@example.com>
From: Ann Lee <ann@example.com>
Subject: Withdrawal

Please send me this for the roof.

Contract: A-1001
Amount: $4,500.00

From eve@example.com Thu Jan  7 08:00:00 2027
Received: from mail.example.com by desk.example; Thu, 7 Jan 2027 08:00:00 +0000
Message-ID: <father@example.com>
From: Eve Ray <eve@example.com>
Subject: For my father

Contract: B-2002
Amount: 1000

