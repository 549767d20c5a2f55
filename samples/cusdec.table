# A made-up table in the shape of CUSDEC D.96B. It isn't the directory's: replace it with the one
# that your customs office gives you.
#
# Each line is a tag or "group NAME", then M (required) or C (conditional), then a repeat limit.

UNH M 1
BGM M 1
CST C 1
LOC C 99
DTM C 15
GIS C 25
MEA C 5
EQD C 999
FTX C 9
group SG1 C 99          # references
  RFF M 1
  DTM C 1
  group SG2 C 99        # packages
    PAC M 1
    group SG3 C 99      # marks
      PCI M 1
      FTX C 1
group SG4 C 10          # transport
  TDT M 1
  TPL C 1
group SG5 C 999         # documents
  DOC M 1
  DTM C 2
  LOC C 1
group SG6 C 10          # parties
  NAD M 1
  RFF C 10
  CTA C 1
  COM C 5
group SG8 C 25          # amounts
  MOA M 1
  group SG9 C 1         # currency
    CUX M 1
    DTM C 1

UNS M 1
group SG30 M 9999       # goods items
  CST M 1
  FTX M 9
  LOC C 5
  DTM C 5
  MEA C 20
  NAD C 5
  group SG31 C 99       # packages
    PAC M 1
    group SG32 C 99     # marks
      PCI M 1
      FTX C 1
  group SG33 C 99       # values
    MOA M 1
    group SG34 C 1      # currency
      CUX M 1
      DTM C 1
  group SG35 C 999      # references
    RFF M 1
    GIN C 99
  group SG37 C 99       # documents
    DOC M 1
    DTM C 5
    LOC C 5
    NAD C 5
  group SG41 C 99       # duties
    TAX M 1
    MOA C 2
    GIS C 1

UNS M 1
CNT C 5
group SG49 C 50         # total duties
  TAX M 1
  MOA C 2
  GIS C 1
UNT M 1

# Made-up layouts. Each field is a name, then M or C, then a format.

layout BGM
  document M an..3
  number M an..35
  function C an..3
layout CST in SG30
  item M n..5
  commodity C n..10
layout CUX
  composite M
    usage M an..3
    currency M a3
layout DTM
  composite M
    qualifier M an..3
    date C an..35 dated
    form C an..3
layout FTX
  subject M a3
  function C an..3
  reference C an..3
  composite C
    text M an..70
    more C an..70
layout MOA
  composite M
    qualifier M an..3
    amount M n..18
    currency C a3
layout NAD
  role M an..3
  party C an..35
  address C an..35
  name C an..35
layout PAC
  count C n..8
  level C an..3
  type C an..17
layout PCI
  instruction C an..3
  marks C an..35
layout RFF
  composite M
    qualifier M an..3
    reference C an..35
layout TAX
  function M an..3
  type C an..3
