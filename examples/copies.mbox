From ann@example.com Mon Jan  4 09:12:00 2027
From: Ann

I paid $120 for the lamp.

Will you pay for the return postage?

I would like an answer by Friday.

From bob@example.com Tue Jan  5 10:30:00 2027
From: Bob

My answers are below.

-----Original Message-----
From: Ann
Sent: Monday
Subject: Lamp

I paid $20 for the lamp.

Will you pay for the return postage?

I will pay up to $15 for that.

Keep the receipt.

I would like an answer by Friday.
