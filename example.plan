emergency 999 general 100      # before the first site, so it's for every site

site general 10
  extensions 100 201 202
  rule 0 general 202           # a short code
  rule 71XXX riverside XXX     # a prefix

site riverside 11
  extensions 20 201 9991
  rule 8XXX general XXX
  rule 4XX general 2XX         # 401 rings general's 201
  emergency 2222 riverside 20  # only at this site
