# orders and billing change their protocol together, so neither can go first.

service web from 7.0 to 7.1
  release 7.0
    calls orders >=1 <3
  release 7.1
    calls orders 2.x

service orders from 1.4.0 to 2.0.0
  release 1.4.0
    calls billing 3.x
  release 2.0.0
    calls billing 4.x

service billing from 3.2 to 4.0
  release 3.2
  release 4.0
