# Office print spool

A print spool that accepts jobs by LPD (RFC 1179), and lets printer agents collect the ones that suit their paper.
