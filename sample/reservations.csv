room,arrive,depart,guest
101,2027-01-05,2027-01-07,Petrov
101,2027-01-13,2027-01-17,Silva
101,2027-01-17,2027-01-19,Dubois
101,2027-01-20,2027-01-24,Kim
102,2027-01-06,2027-01-07,Petrov
102,2027-01-12,2027-01-14,Haddad
102,2027-01-16,2027-01-20,Ortiz
102,2027-01-20,2027-01-24,Tanaka
103,2027-01-04,2027-01-08,Kim
103,2027-01-11,2027-01-13,Kim
103,2027-01-13,2027-01-17,Haddad
103,2027-01-17,2027-01-19,Reyes
103,2027-01-19,2027-01-23,Okafor
104,2027-01-05,2027-01-08,Petrov
104,2027-01-10,2027-01-12,Dubois
104,2027-01-12,2027-01-16,Kaur
104,2027-01-17,2027-01-19,Chen
104,2027-01-19,2027-01-22,Ortiz
105,2027-01-05,2027-01-09,Haddad
105,2027-01-12,2027-01-15,Rossi
105,2027-01-20,2027-01-22,Dubois
106,2027-01-06,2027-01-08,Silva
106,2027-01-13,2027-01-15,Tanaka
106,2027-01-15,2027-01-18,Tanaka
106,2027-01-18,2027-01-20,Chen
106,2027-01-20,2027-01-22,Reyes
201,2027-01-05,2027-01-08,Larsen
201,2027-01-09,2027-01-12,Haddad
201,2027-01-14,2027-01-18,Reyes
202,2027-01-04,2027-01-07,Rossi
202,2027-01-07,2027-01-10,Rossi
202,2027-01-10,2027-01-13,Moreau
202,2027-01-13,2027-01-15,Larsen
202,2027-01-15,2027-01-17,Lindqvist
202,2027-01-18,2027-01-21,Novak
203,2027-01-04,2027-01-06,Petrov
203,2027-01-08,2027-01-10,Farah
203,2027-01-15,2027-01-17,Costa
203,2027-01-20,2027-01-23,Moreau
204,2027-01-05,2027-01-07,Okafor
204,2027-01-07,2027-01-11,Kaur
204,2027-01-11,2027-01-13,Novak
204,2027-01-14,2027-01-18,Ortiz
204,2027-01-20,2027-01-22,Lindqvist
205,2027-01-06,2027-01-07,Adeyemi
205,2027-01-11,2027-01-15,Rossi
205,2027-01-20,2027-01-23,Tanaka
206,2027-01-06,2027-01-07,Reyes
206,2027-01-11,2027-01-13,Kim
206,2027-01-13,2027-01-16,Kim
206,2027-01-17,2027-01-19,Silva
206,2027-01-20,2027-01-24,Sato
301,2027-01-05,2027-01-07,Ortiz
301,2027-01-07,2027-01-10,Brandt
301,2027-01-15,2027-01-19,Brandt
302,2027-01-06,2027-01-08,Farah
302,2027-01-11,2027-01-15,Reyes
302,2027-01-18,2027-01-21,Nguyen
303,2027-01-06,2027-01-07,Lindqvist
303,2027-01-11,2027-01-13,Lindqvist
303,2027-01-15,2027-01-18,Brandt
304,2027-01-04,2027-01-07,Adeyemi
304,2027-01-08,2027-01-12,Nguyen
304,2027-01-12,2027-01-16,Novak
304,2027-01-19,2027-01-21,Sato
305,2027-01-05,2027-01-09,Ortiz
305,2027-01-14,2027-01-18,Kim
305,2027-01-18,2027-01-21,Reyes
306,2027-01-04,2027-01-06,Haddad
306,2027-01-06,2027-01-09,Petrov
306,2027-01-09,2027-01-11,Lindqvist
306,2027-01-11,2027-01-14,Walsh
306,2027-01-16,2027-01-20,Sato
306,2027-01-20,2027-01-23,Sato
401,2027-01-05,2027-01-07,Farah
401,2027-01-11,2027-01-15,Lindqvist
401,2027-01-15,2027-01-18,Walsh
402,2027-01-05,2027-01-07,Okafor
402,2027-01-11,2027-01-14,Haddad
402,2027-01-17,2027-01-20,Rossi
402,2027-01-20,2027-01-22,Haddad
403,2027-01-04,2027-01-07,Farah
403,2027-01-07,2027-01-11,Farah
403,2027-01-14,2027-01-16,Rossi
403,2027-01-16,2027-01-18,Chen
403,2027-01-19,2027-01-21,Costa
404,2027-01-06,2027-01-09,Silva
404,2027-01-09,2027-01-13,Chen
404,2027-01-14,2027-01-17,Silva
404,2027-01-17,2027-01-21,Haddad
405,2027-01-06,2027-01-10,Moreau
405,2027-01-10,2027-01-13,Farah
405,2027-01-13,2027-01-16,Farah
405,2027-01-19,2027-01-23,Petrov
406,2027-01-05,2027-01-09,Haddad
406,2027-01-11,2027-01-15,Okafor
406,2027-01-15,2027-01-19,Haddad
406,2027-01-20,2027-01-22,Brandt
