pupil,apart from,note
Imani Ngowi,Pendo Shayo,# asked by her guardian
