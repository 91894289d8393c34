Settlement for land taken back on 2026-04-01

House: 0.5 ha, 0 ha surrendered, 0.5 ha retained

Arable: 20 ha, 20 ha surrendered, 0 ha retained
  Prepaid rent refunded                                    2,506.85
  Balance                                                  2,506.85

Grazing: 20 ha, 0 ha surrendered, 20 ha retained

All fields: 40.5 ha, 20 ha surrendered, 20.5 ha retained
  Credits                                                  2,506.85
  Deductions                                                   0.00
  The owner pays the tenant                                2,506.85

Rent
  Yearly rent before                                      15,000.00
    Shared rent, for rates that total 6,000.00             6,000.00
  Yearly rent for the land that's left                    10,000.00
    House, which was 9,000.00                              9,000.00
    Arable, which was 5,000.00                                 0.00
    Grazing, which was 1,000.00                            1,000.00
  Unused prepaid rent, before the refund                   7,520.55
  Prepaid rent that still stands for that land             5,013.70
