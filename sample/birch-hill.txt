# A route to try. Between Monday 4 and Wednesday 6 January 2027, one of nearly everything happens.
route Birch Hill

title POST Morning Post
title FIN Finance Daily
title LOCAL The Valley Voice

street Station Road
  entrance 2 A
    note Door code 4471. The mailboxes are behind the stairs.
    mailbox Andersen
      takes POST daily
      takes FIN mon-fri
      move from 2027-01-05 through 2027-01-17 to Lake Lane / Cabins / Red cabin
    mailbox Berg
      takes POST mon-sat
    mailbox Chaudhry
      takes POST daily
      hold from 2026-12-23 through 2027-01-05
  entrance 2 B
    mailbox Dahl
      takes POST daily
      takes LOCAL wed,sat
    mailbox Eriksen
      takes FIN mon-fri
  entrance 4
    mailbox Café Perrong
      note Through the slot, not on the step.
      takes POST daily copies 3
      takes FIN mon-fri copies 2

street Church Street
  entrance 1
    mailbox Fjeld
      takes POST daily
  entrance 3
    mailbox Gundersen
      note The dog barks, but that's all.
      takes POST mon-sat
    mailbox Haugen
      takes FIN mon-fri
      hold from 2027-01-01 through 2027-01-31

street Birch Road
  note Icy past the bend.
  entrance 10
    mailbox Iversen
      takes POST daily from 2027-01-06
    mailbox Johansen
      takes POST daily through 2027-01-05
  entrance 12
    mailbox Kowalski
      takes POST daily
      takes FIN mon-fri
      forward from 2027-01-06 through 2027-01-20 only FIN to Summit Lodge, Highfell
    mailbox Lund
      takes POST daily
      hold from 2027-01-06 through 2027-01-13

street Lake Lane
  entrance Cabins
    note The mailbox stand is by the gate.
    mailbox Red cabin
    mailbox Boathouse
      takes POST sat,sun
