Ashford asks for "Middlemarch"
  1  Ashford > Brill                 hinted at 3 hops  not here
  2  Ashford > Brill > Eype          hinted at 3 hops  not here
  3  Ashford > Brill > Eype > Firle  hinted at 3 hops  has it
  Found at Firle, 3 hops away. 3 visits, 0 wasted.

Ashford asks for "Emma"
  1  Ashford > Brill               hinted at 2 hops  no answer  wasted
     back to Ashford
  2  Ashford > Cray                hinted at 3 hops  not here
  3  Ashford > Cray > Dent         hinted at 3 hops  not here
  4  Ashford > Cray > Dent > Eype  hinted at 3 hops  has it
  Found at Eype, 3 hops away. 4 visits, 1 wasted (1 unanswered).

Ashford asks for "Emma"
  1  Ashford > Brill  hinted at 2 hops  no answer  wasted
     back to Ashford
  2  Ashford > Cray   hinted at 3 hops  not here   wasted
  Gave up: the budget is spent, with a lead still untried. 2 visits, 2 wasted (1 unanswered).

Ashford asks for "Kim"
  1  Ashford > Brill        hinted at 1 hop   not here  wasted
     back to Ashford
  2  Ashford > Cray         hinted at 2 hops  not here
  3  Ashford > Cray > Dent  hinted at 2 hops  has it
  Found at Dent, 2 hops away. 3 visits, 1 wasted.

Ashford asks for "Ulysses"
  Out of leads. 0 visits, 0 wasted.

5 requests: 3 found, 1 gave up, 1 out of leads.
12 visits, 4 wasted (2 unanswered).
Hints of 64 bits are 2.3% full at one hop, 2.7% at two and 2.3% at three.
