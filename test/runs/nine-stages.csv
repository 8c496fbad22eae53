time,a,b,c,d,e,f,g,h,i
0:00:00,295.000000,295.000000,295.000000,295.000000,295.000000,295.000000,295.000000,295.000000,295.000000
0:05:00,268.311316,292.730028,296.431603,268.311316,292.730028,296.431603,268.311316,292.730028,296.431603
0:10:00,244.760043,288.014321,297.494980,244.760043,288.014321,297.494980,244.760043,288.014321,297.494980
0:15:00,223.861589,281.526100,298.068192,223.861589,281.526100,298.068192,223.861589,281.526100,298.068192
0:20:00,205.216950,273.782056,298.080138,205.216950,273.782056,298.080138,205.216950,273.782056,298.080138
0:25:00,188.496196,265.177861,297.496731,188.496196,265.177861,297.496731,188.496196,265.177861,297.496731
0:30:00,173.425371,256.015275,296.310471,173.425371,256.015275,296.310471,173.425371,256.015275,296.310471
0:35:00,159.776057,246.523063,294.532586,159.776057,246.523063,294.532586,159.776057,246.523063,294.532586
0:40:00,147.357057,236.873240,292.187115,147.357057,236.873240,292.187115,147.357057,236.873240,292.187115
0:45:00,136.007771,227.193735,289.306486,136.007771,227.193735,289.306486,136.007771,227.193735,289.306486
0:50:00,125.592927,217.578302,285.928222,125.592927,217.578302,285.928222,125.592927,217.578302,285.928222
0:55:00,115.998422,208.094285,282.092505,115.998422,208.094285,282.092505,115.998422,208.094285,282.092505
1:00:00,107.128073,198.788731,277.840404,107.128073,198.788731,277.840404,107.128073,198.788731,277.840404
1:05:00,98.901157,189.693211,273.212595,98.901157,189.693211,273.212595,98.901157,189.693211,273.212595
1:10:00,91.250627,180.827664,268.248481,91.250627,180.827664,268.248481,91.250627,180.827664,268.248481
1:15:00,84.121941,172.203490,262.985590,84.121941,172.203490,262.985590,84.121941,172.203490,262.985590
1:20:00,77.472441,163.826099,257.459224,77.472441,163.826099,257.459224,77.472441,163.826099,257.459224
1:25:00,71.271180,155.697074,251.702271,71.271180,155.697074,251.702271,71.271180,155.697074,251.702271
1:30:00,65.498989,147.816089,245.745188,65.498989,147.816089,245.745188,65.498989,147.816089,245.745188
1:35:00,60.148303,140.182629,239.616097,60.148303,140.182629,239.616097,60.148303,140.182629,239.616097
1:40:00,55.221912,132.797522,233.340998,55.221912,132.797522,233.340998,55.221912,132.797522,233.340998
1:45:00,50.729338,125.664103,226.944074,50.729338,125.664103,226.944074,50.729338,125.664103,226.944074
1:50:00,46.679758,118.788651,220.448035,46.679758,118.788651,220.448035,46.679758,118.788651,220.448035
1:55:00,43.071893,112.179655,213.874436,43.071893,112.179655,213.874436,43.071893,112.179655,213.874436
2:00:00,39.884520,105.845699,207.243879,39.884520,105.845699,207.243879,39.884520,105.845699,207.243879
