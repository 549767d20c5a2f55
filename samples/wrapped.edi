UNA:+.? 'UNB+UNOC:3+HARBOUR BROKERS+CUSTOMS+270106:0900+IC1001'UNH+DEC1+CUSDEC:D
:96B:UN'BGM+929+IMP-2027-0001+9'DTM+137:20270106:102'RFF+AAS:BL4471'DTM+171:2026
1220:102'NAD+IM+++O?'NEILL ?+ DAUGHTERS'MOA+39:1840.50:EUR'CUX+2:EUR'DTM+134:202
70105:102'UNS+D'CST+1+73181500'FTX+AAA+++Nuts ?+ bolts?: grade 8.8:Zinc plated??
'PAC+12++CT'PCI+24+BOX 1-12'FTX+AAQ+++Keep dry'MOA+38:1200'TAX+1+CUD'MOA+161:44.
40'CST+2+82041100'FTX+AAA+++Plumber?'s wrenches'MOA+38:640.50'UNS+S'TAX+3+CUD'MO
A+161:44.40'UNT+25+DEC1'UNZ+1+IC1001'
