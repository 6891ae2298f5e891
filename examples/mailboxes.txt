message offer
text Rent is 4,000

message reply
references offer
text Agreed
> Rent is 4,000

message offer
text Rent is 4,000
attachment 9f2c lease.pdf

message reply
references offer
text Agreed
> Rent is 4,000
