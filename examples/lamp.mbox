From ann@example.com Mon Jan  4 09:12:00 2027
From: Ann <ann@example.com>
Date: Mon, 4 Jan 2027 09:12:00 +0000

Hello Bob,

The lamp arrived with a cracked base. I paid $120 for it on 28 December,
and the listing said that it was in perfect condition. I have photos of
the box and the damage.

I will not accept store credit, and I would like the money back by Friday.

From bob@example.com Tue Jan  5 14:30:00 2027
From: Bob <bob@example.com>
Date: Tue, 5 Jan 2027 14:30:00 +0000

> Hello Bob,
>
> The lamp arrived with a cracked base. I paid $120 for
> it on 28 December, and the listing said that it was in
> perfect condition.
It was perfect when I packed it. I can refund $80 by 15 January.
> I have photos of the box and the damage.
Please send them.

From ann@example.com Wed Jan  6 08:05:00 2027
From: Ann <ann@example.com>
Date: Wed, 6 Jan 2027 08:05:00 +0000

Agreed, on the terms below.

> > Hello Bob,
> >
> > The lamp arrived with a cracked base. I
> > paid $120 for it on 28 December, and the
> > listing said that it was in perfect condition.
> It was perfect when I packed it. I can refund
> $180 by 15 January.
> > I have photos of the box and the damage.
> Please send them.

From bob@example.com Wed Jan  6 11:47:00 2027
From: Bob <bob@example.com>
Date: Wed, 6 Jan 2027 11:47:00 +0000

That isn't what I offered. Anyway, you said that you would

> accept store credit,

and on the phone you told me

> My cat knocked it off the table.
