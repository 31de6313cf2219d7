name,year,role,study,needs,wishes,room,bed
Asha Juma,4,senior,19:00-22:00,,Rehema Mushi; Grace Kimaro,Simba,2
Rehema Mushi,4,senior,19:00-22:00,,Asha Juma,Simba,1
Grace Kimaro,4,,19:00-22:00,,Upendo Lyimo; Asha Juma,Simba,4
Upendo Lyimo,3,,19:00-22:00,low;ground,Grace Kimaro; Mwajuma Said,Twiga,1
Mwajuma Said,3,,19:00-22:00,ground,Upendo Lyimo,Twiga,2
Faraja Mollel,3,senior,19:00-21:00,,Happiness Massawe,Tembo,1
Happiness Massawe,2,,5:00-6:30; 19:00-21:00,,Saida Ally; Faraja Mollel,Chui,1
Saida Ally,2,,5:00-6:30; 19:00-21:00,,Happiness Massawe,Chui,2
Pendo Shayo,2,,5:00-6:30; 19:00-21:00,,Saida Ally,Chui,3
Neema Mbwambo,1,new,19:00-21:00,,Zawadi Komba,,
Zawadi Komba,1,new,19:00-21:00,low,Neema Mbwambo,,
Imani Ngowi,1,new,19:00-22:00,,,,
Halima Omari,1,new,19:00-21:00,ground,,,
Tumaini Temba,1,new,19:00-22:00,,Imani Ngowi,,
