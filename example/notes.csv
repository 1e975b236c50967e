file,paper,number,date,weekday,solution,solution_day,comment
,Daily Courier,300,1930-12-20,,,,from the library
scan01.txt,Daily Courier,303
scan02.txt,Daily Courier,304,,,303
,Daily Courier,308,1930-12-31,,,,from the library
scan03.txt,Daily Courier,310,,,,yesterday
scan04.txt,Daily Courier,312
scan05.txt,Daily Courier,314,1931-01-08,,,,dated in pencil
scan06.txt,Sunday Echo,40,1930-10-05
scan07.txt,Sunday Echo,,,,40
