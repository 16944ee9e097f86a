route Elm and the lake
title POST Morning Post
title FIN Finance Daily

street Elm
  entrance 1
    note Door code 4471
    mailbox Berg
      takes POST daily
      move from 2027-01-05 through 2027-01-17 to Lake Lane / Cabins / Red cabin
    mailbox Dahl
      takes POST daily
      takes FIN wed,sat
    mailbox Lund
      takes POST mon-sat copies 2

street Lake Lane
  entrance Cabins
    mailbox Red cabin
