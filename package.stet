stet 55 sha384:26ddffcae810c9e652173bd82c143449b901fbec22662ef3d37be99e9c436ea6b13803723d2f2c6d0cbd96cded67af8a

// The runtime denies any other write, so the program can't alter an order or a frozen run.
limits src/main.stet
  may read $1, /etc/localtime, /usr/share/zoneinfo
  may edit $1/waiting, $1/proposed, $1/STATUS.txt, $1/WARNINGS.txt, $1/DIARY.txt, $1/.pressruns
