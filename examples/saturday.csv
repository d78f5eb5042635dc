show,artist,album,title,start
Late Shift,Queen,Jazz,Mustapha,2027-03-13T23:10:00-05:00
Late Shift,"Earth, Wind & Fire",All 'n All,Fantasy,2027-03-13T23:14:00-05:00
Late Shift,Queen,Innuendo,Headlong,2027-03-13T23:58:00-05:00
