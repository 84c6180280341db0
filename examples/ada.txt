Ada, enrolling in CS for 2027-spring, is bound by CS-2022.

History
  2021-fall    enrolled   CS-2019
  2022-spring  enrolled   CS-2019
  2022-fall    leave      CS-2019
  2023-spring  leave      CS-2019
  2023-fall    leave      CS-2019
  2024-spring  enrolled   CS-2019
  2024-fall    absent     CS-2019
  2025-spring  enrolled   CS-2019
  2025-fall    leave      CS-2019
  2026-spring  leave      CS-2019
  2026-fall    absent     CS-2022  lost CS-2019 (it closed)
  2027-spring  enrolling  CS-2022

Under CS-2022, which closes on 2029-08-31
  CS101  Programming        2021-fall    converted: CS111, CS112
  HU100  World History      2021-fall    elective: 3 credits
  MA101  Calculus           2021-fall    converted: MA101
  CS210  Data Structures    2022-spring  converted: CS250
  CS220  Algorithms         2022-spring  converted: CS250
  MA120  Logic              2022-spring  converted: MA150
  CS310  Operating Systems  2024-spring  converted: CS310
  MA130  Combinatorics      2025-spring  elective: 3 credits
  Still to earn: 6 credits (CS320, 3 credits of electives)

Switching to CS-2025
  CS101  Programming        2021-fall    converted: CS111, CS112
  HU100  World History      2021-fall    elective: 3 credits
  MA101  Calculus           2021-fall    elective: 3 credits
  CS210  Data Structures    2022-spring  converted: CS250
  CS220  Algorithms         2022-spring  converted: CS250
  MA120  Logic              2022-spring  converted: MA150
  CS310  Operating Systems  2024-spring  unused: no room among the electives
  MA130  Combinatorics      2025-spring  unused: no room among the electives
  Still to earn: 12 credits (CS350, CS360, MA210)
  Cost of switching: 6 credits more
    Adds: CS350, CS360, MA210
    Drops: CS320
    Stops counting: CS310, MA130
