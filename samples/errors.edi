UNB+UNOC:3+HARBOUR BROKERS+CUSTOMS+270106:0930+IC1002'
UNH+DEC2+CUSDEC:D:96B:UN'
BGM+929+IMP-2027-0002+9'
UNS+D'
CST+1+73181500'
FTX+AAA+++Plumber's wrenches'
CST+2+82041100'
MOA+38:640.50'
UNS+S'
UNT+9+DEC2'
UNZ+1+IC1020'
