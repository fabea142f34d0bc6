Extra shifts  When                           Who             Paid for     Cost
Lincoln       Tue 2027-01-12 21:00 to 21:45  Ben stays late      0:45   $27.00
Lincoln       Sat 2027-01-16 08:45 to 13:00  call-in             4:15  $191.25
Lincoln       Sat 2027-01-16 09:00 to 13:45  call-in             4:45  $213.75
Lincoln       Mon 2027-01-18 09:45 to 11:45  call-in             3:00  $135.00
Total                                                                  $567.00

Bill for Basketball League: $387.00
  Lincoln  Tue 2027-01-12 21:00 to 21:45  Ben stays late   $27.00
  Lincoln  Sat 2027-01-16 08:45 to 13:00  call-in         $191.25
  Lincoln  Sat 2027-01-16 09:00 to 13:45  call-in         $168.75

Bill for Chess Club: $0.00

Bill for Troop 12: $180.00
  Lincoln  Sat 2027-01-16 09:00 to 13:45  call-in   $45.00
  Lincoln  Mon 2027-01-18 09:45 to 11:45  call-in  $135.00
