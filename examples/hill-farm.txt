Settlement for land taken back on 2026-04-01

Long Acre: 12 ha, 12 ha surrendered, 0 ha retained
  Prepaid rent refunded                                      1,504.11
  Standing wheat at 1,087.00 a hectare                      13,044.00
  lime, 2023-09-05: 60% of 1,800.00 after 2 harvests         1,080.00
  phosphate, 2025-09-20: 50% of 960.00 after 1 crop            480.00
  drainage, 2022-09-15: 70% of 24,000.00 after 3 years      16,800.00
  Promise broken in 2026: No third cereal in a row            -900.00
  Balance                                                   32,008.11

Brook Meadow: 8 ha, 3.5 ha surrendered, 4.5 ha retained
  Prepaid rent refunded                                        438.70
  drainage, 2024-10-02: the owner's consent isn't recorded       0.00
  Balance                                                      438.70

Home Field: 20 ha, 0 ha surrendered, 20 ha retained

All fields: 40 ha, 15.5 ha surrendered, 24.5 ha retained
  Credits                                                   33,346.81
  Deductions                                                  -900.00
  The owner pays the tenant                                 32,446.81

Rent
  Yearly rent before                                        10,000.00
  Yearly rent for the land that's left                       6,125.00
    Long Acre, which was 3,000.00                                0.00
    Brook Meadow, which was 2,000.00                         1,125.00
    Home Field, which was 5,000.00                           5,000.00
  Unused prepaid rent, before the refund                     5,013.70
  Prepaid rent that still stands for that land               3,070.89
