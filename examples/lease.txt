message offer
text We can renew the lease at 4,000 a month.
attachment 9f2c lease.pdf

message aside
references offer
text Bo, is that high for the area?
> We can renew the lease at 4,000 a month.

message accept
references offer counter
text 3,800 it is. The lease is attached again.
> Would you take 3,800?
>> We can renew the lease at 4,000 a month.
attachment 9f2c lease.pdf

message ping
references pong
text Are you in on Friday?

message pong
references ping
text Yes.
> Are you in on Friday?
