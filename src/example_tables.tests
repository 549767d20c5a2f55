// The tables that examples of more than one subject use.

pub const short_table: Str = "UNH M 1\nBGM M 1\nFTX C 9\nUNT M 1\n"

// FTX has a place in a goods item, and another after the items.
pub const item_table: Str = """
  UNH M 1
  BGM M 1
  group ITEM C 9
    CST M 1
    FTX C 1
  FTX C 1
  UNS C 1
  UNT M 1

  """

// Both sections are conditional, and each has a place for TAX.
pub const section_table: Str = """
  UNH M 1
  BGM M 1
  UNS C 1
  group ITEM C 99
    CST M 1
    FTX M 1
    MEA C 5
    group PACK C 9
      PAC M 1
      PCI C 5
  group DUTY C 9
    TAX M 1
    MOA C 1
  UNS C 1
  group TOTAL C 9
    TAX M 1
    MOA C 1
  UNT M 1
  """
