WEBVTT

1
00:00:01.000 --> 00:00:04.000
<v Dr. Okafor>Today <00:00:01.600>we <00:00:01.900>meet <00:00:02.400><i>entropy</i>.
2
00:00:03,500 --> 00:00:06,000
STUDENT: Which page is entropy on?

3
00:00:0?.000 --> 00:00:07.000
(pages rustle)

4
00:00:07.000 --> 00:00:09.000
<v Dr. Okafor>It's on page
42

5
00:00:09.000 --> 00:00:12.000
42
under the second

6
00:00:12.000 --> 00:00:15.000
under the second
law, <00:00:13.000>as entropy <00:00:14.000>should be.
