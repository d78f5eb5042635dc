kind,name,counts as
artist,Puff Daddy,Diddy
artist,Drake & 21 Savage,Drake
artist,Drake & 21 Savage,21 Savage
album,Abbey Road (Remastered),Abbey Road
shared,Greatest Hits,
