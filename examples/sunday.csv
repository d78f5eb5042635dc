show,artist,album,title,start
Overnight,Queen,Innuendo,Headlong,2027-03-13T23:58:00-05:00
Overnight,Björk,Post,Isobel,2027-03-14T01:30:00
Overnight,QUEEN,The Game,Save Me,2027-03-14T03:05:00-04:00
