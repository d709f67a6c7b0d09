start 10
join 60 120 200 via 10
settle
lookup 190 from 10
put 100 ann from 60
crash 120
check
settle
get 100 from 60
leave 200
settle
