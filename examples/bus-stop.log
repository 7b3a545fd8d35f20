2026-03-01 06:16 Noi: the 8 is late again
2026-03-01 06:20 Noi: mangoes are in
2026-03-01 07:16 Lek: hold the bus
2026-03-01 07:20 Lek: on my way
2026-03-01 08:01 Mali: see you there
2026-03-02 06:06 Noi: the 8 is late again
2026-03-02 07:18 Lek: hold the bus
2026-03-02 07:23 Arun: here
2026-03-03 06:36 Noi: mangoes are in
2026-03-03 06:41 Noi: who wants coffee?
2026-03-03 07:43 Arun: here
2026-03-03 08:24 Mali: night shift done
2026-03-04 06:25 Noi: morning all
2026-03-04 06:28 Noi: mangoes are in
2026-03-04 07:24 Arun: here
2026-03-04 07:42 Lek: ha!
2026-03-04 08:36 Mali: night shift done
2026-03-05 07:09 Lek: ha!
2026-03-05 07:43 Arun: got a seat
2026-03-06 06:04 Noi: mangoes are in
2026-03-06 06:06 Noi: bring an umbrella
2026-03-06 07:06 Arun: got a seat
2026-03-06 07:35 Lek: hold the bus
2026-03-06 07:39 Lek: on my way
2026-03-07 06:19 Noi: who wants coffee?
2026-03-07 06:22 Noi: the 8 is late again
2026-03-07 08:37 Mali: so hot today
2026-03-07 09:18 Chai: market day
2026-03-07 09:19 Chai: market day
2026-03-08 06:34 Noi: mangoes are in
2026-03-08 07:02 Lek: on my way
2026-03-09 06:31 Noi: who wants coffee?
2026-03-09 06:34 Noi: morning all
2026-03-09 07:35 Arun: got a seat
2026-03-09 07:40 Lek: hold the bus
2026-03-09 07:44 Lek: on my way
2026-03-10 06:23 Noi: mangoes are in
2026-03-10 06:27 Noi: the 8 is late again
2026-03-10 07:24 Arun: here
2026-03-10 08:24 Mali: see you there
2026-03-10 12:26 Dao: is this the stop for the river?
2026-03-11 06:42 Noi: the 8 is late again
2026-03-11 06:44 Noi: mangoes are in
2026-03-11 07:34 Arun: running late
2026-03-11 07:37 Lek: on my way
2026-03-11 08:05 Mali: so hot today
2026-03-12 06:20 Noi: morning all
2026-03-12 06:21 Noi: the 8 is late again
2026-03-12 07:19 Arun: got a seat
2026-03-12 07:47 Lek: hold the bus
2026-03-12 07:52 Lek: hold the bus
2026-03-13 06:45 Noi: who wants coffee?
2026-03-13 06:51 Noi: the 8 is late again
2026-03-13 07:02 Lek: ha!
2026-03-13 07:37 Arun: got a seat
2026-03-14 08:39 Mali: so hot today
2026-03-14 09:44 Chai: back from the orchard
2026-03-14 09:48 Chai: same time next week
2026-03-15 06:46 Noi: mangoes are in
2026-03-15 06:47 Noi: the 8 is late again
2026-03-15 07:42 Lek: ha!
2026-03-16 06:15 Noi: mangoes are in
2026-03-16 06:18 Noi: the 8 is late again
2026-03-16 07:17 Lek: hold the bus
2026-03-16 07:28 Arun: running late
2026-03-17 06:53 Noi: who wants coffee?
2026-03-17 06:55 Noi: bring an umbrella
2026-03-17 07:29 Arun: here
2026-03-17 08:37 Mali: see you there
2026-03-18 06:12 Noi: mangoes are in
2026-03-18 07:08 Lek: hold the bus
2026-03-18 07:40 Arun: got a seat
2026-03-19 06:18 Noi: bring an umbrella
2026-03-19 07:09 Lek: hold the bus
2026-03-19 07:43 Arun: running late
2026-03-19 08:30 Mali: so hot today
2026-03-20 06:15 Noi: morning all
2026-03-20 06:16 Noi: bring an umbrella
2026-03-20 07:27 Lek: Going upcountry to see my mother. Save my place on the bench.
2026-03-20 07:41 Arun: got a seat
2026-03-21 06:37 Som: I brought sticky rice
2026-03-21 06:47 Noi: bring an umbrella
2026-03-21 09:50 Chai: same time next week
2026-03-21 09:52 Chai: same time next week
2026-03-22 06:04 Noi: bring an umbrella
2026-03-22 06:06 Noi: the 8 is late again
2026-03-22 08:55 Mali: so hot today
2026-03-23 07:10 Arun: running late
2026-03-23 08:09 Mali: see you there
2026-03-24 06:22 Som: new here, hello
2026-03-24 06:42 Noi: who wants coffee?
2026-03-24 07:39 Arun: running late
2026-03-25 06:15 Noi: mangoes are in
2026-03-25 06:18 Noi: the 8 is late again
2026-03-25 06:28 Som: new here, hello
2026-03-25 07:36 Arun: running late
2026-03-26 06:41 Noi: who wants coffee?
2026-03-26 07:40 Arun: here
2026-03-26 08:12 Mali: so hot today
2026-03-27 06:01 Noi: the 8 is late again
2026-03-27 06:03 Noi: bring an umbrella
2026-03-27 07:06 Arun: here
2026-03-28 06:20 Som: new here, hello
2026-03-28 06:28 Noi: morning all
2026-03-28 06:32 Noi: mangoes are in
2026-03-28 09:23 Chai: market day
2026-03-28 09:28 Chai: market day
2026-03-29 06:28 Noi: morning all
2026-03-29 08:18 Mali: see you there
2026-03-30 06:09 Noi: mangoes are in
2026-03-30 07:15 Arun: got a seat
2026-03-31 06:43 Noi: morning all
2026-03-31 07:40 Arun: got a seat
2026-03-31 08:09 Mali: see you there
2026-04-01 06:06 Som: I brought sticky rice
2026-04-01 07:16 Arun: here
2026-04-02 06:02 Som: I brought sticky rice
2026-04-02 06:39 Noi: mangoes are in
2026-04-02 06:42 Noi: morning all
2026-04-02 07:03 Arun: here
2026-04-03 06:11 Noi: mangoes are in
2026-04-03 06:15 Noi: mangoes are in
2026-04-03 07:23 Arun: running late
2026-04-03 08:17 Mali: exams start tomorrow
2026-04-04 06:19 Noi: the 8 is late again
2026-04-04 06:20 Noi: mangoes are in
2026-04-04 09:25 Chai: same time next week
2026-04-05 06:06 Som: I brought sticky rice
2026-04-05 06:28 Noi: the 8 is late again
2026-04-05 06:30 Noi: the 8 is late again
2026-04-06 06:13 Noi: bring an umbrella
2026-04-06 07:45 Arun: here
2026-04-07 06:21 Noi: mangoes are in
2026-04-07 07:43 Arun: got a seat
2026-04-08 06:17 Som: I brought sticky rice
2026-04-08 06:53 Noi: bring an umbrella
2026-04-08 07:51 Arun: running late
2026-04-09 06:10 Noi: bring an umbrella
2026-04-09 06:15 Noi: morning all
2026-04-09 06:46 Som: new here, hello
2026-04-09 07:50 Arun: got a seat
2026-04-10 07:11 Arun: here
2026-04-11 06:42 Noi: morning all
2026-04-11 06:46 Noi: the 8 is late again
2026-04-11 09:13 Chai: back from the orchard
2026-04-11 09:16 Chai: same time next week
2026-04-12 06:07 Noi: who wants coffee?
2026-04-12 06:09 Noi: bring an umbrella
2026-04-12 06:34 Som: thank you
2026-04-13 06:24 Noi: bring an umbrella
2026-04-13 06:28 Noi: Happy Songkran! Has anyone heard from Lek?
2026-04-13 06:42 Som: I've got the jasmine water
2026-04-13 07:24 Arun: here
