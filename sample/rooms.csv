room,floor,features,connects
101,1,king;shower;garden view;accessible,102
102,1,twin;bathtub;garden view;accessible,
103,1,king;shower,
104,1,twin;shower,
105,1,king;bathtub,106
106,1,twin;shower,
201,2,king;bathtub;garden view,202
202,2,twin;shower;garden view,
203,2,king;shower,
204,2,twin;bathtub,
205,2,king;shower,206
206,2,twin;shower,
301,3,king;shower;sea view,302
302,3,twin;shower;sea view,
303,3,king;bathtub,
304,3,twin;shower,
305,3,king;shower,306
306,3,twin;bathtub,
401,4,king;shower;sea view;balcony,402
402,4,twin;bathtub;sea view,
403,4,king;shower,
404,4,twin;shower,
405,4,king;bathtub,406
406,4,twin;shower;balcony,
