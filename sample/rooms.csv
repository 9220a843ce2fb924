room,floor,sleeps,features,connects
101,1,2,king;shower;garden view;accessible,102
102,1,3,twin;bathtub;garden view;accessible,
103,1,2,king;shower,
104,1,2,twin;shower,
105,1,4,king;bathtub,106
106,1,2,twin;shower,
201,2,2,king;bathtub;garden view,202
202,2,3,twin;shower;garden view,
203,2,2,king;shower,
204,2,2,twin;bathtub,
205,2,4,king;shower,206
206,2,2,twin;shower,
301,3,2,king;shower;sea view,302
302,3,3,twin;shower;sea view,
303,3,2,king;bathtub,
304,3,2,twin;shower,
305,3,4,king;shower,306
306,3,2,twin;bathtub,
401,4,2,king;shower;sea view;balcony,402
402,4,3,twin;bathtub;sea view,
403,4,2,king;shower,
404,4,2,twin;shower,
405,4,4,king;bathtub,406
406,4,2,twin;shower;balcony,
