# api has to stop at 2.5, its only release that works with both versions of db.

service web from 1.8 to 2.0
  release 1.8
    calls api 2.x
  release 2.0
    calls api >=2.5 <4

service api from 2.3 to 3.0
  release 2.3
    calls db 14.x
    calls auth 5.x
  release 2.4
    calls db 14.x
    calls auth 5.x
  release 2.5
    calls db 14.x || 15.x
    calls auth 5.x
  release 3.0
    calls db 15.x
    calls auth >=5.1

service db from 14.9 to 15.2
  release 14.9
  release 15.2

service auth at 5.1
  release 5.1
