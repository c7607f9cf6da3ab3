Maize 1: arrived Mon 08:30, left Wed 08:20 after 47h50
  Mon 08:30    0h30  office closed: aflatoxin test
  Mon 09:00    8h00  review: aflatoxin test
  Mon 17:00   16h00  office closed: aflatoxin test
  Tue 09:00    4h10  review: aflatoxin test
  Tue 13:10   18h50  office closed: plant permit (renewal)
  Wed 08:00    0h20  inspection: plant permit (renewal)
  ! plant permit expired Tue 13:10, while waiting for aflatoxin test

Cement 1: arrived Mon 08:50, left Mon 15:20 after 6h30
  Mon 08:50    5h10  document late: invoice
  Mon 14:00    0h25  review: exit declaration
  Mon 14:25    0h10  abandoned work: import release
  Mon 14:35    0h25  review: exit declaration (rework)
  Mon 15:00    0h20  review: import release (rework)

Fuel 1: arrived Mon 10:00, left Mon 15:20 after 5h20
  Mon 10:00    5h20  yard full until Cement 1 left

Cement 2: arrived Mon 11:00, left Mon 16:25 after 5h25
  Mon 11:00    4h20  yard full until Cement 1 left
  Mon 15:20    0h25  review: exit declaration
  Mon 15:45    0h20  officers busy: import release
  Mon 16:05    0h20  review: import release

Yard blocked from Mon 10:00 to Mon 15:20, with up to 2 on the road
Where the time went:
    18h50  office closed: Kenya plant health
    16h30  office closed: Uganda standards
    12h10  review: Uganda standards
     9h40  yard full
     5h10  document late
     1h15  review: Kenya customs
     0h40  review: Uganda customs
     0h20  inspection: Kenya plant health
     0h20  officers busy: Uganda customs
     0h10  abandoned work: Uganda customs
