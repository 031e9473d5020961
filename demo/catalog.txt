LOGIN demo-token-for-meera
PROGRAM MONSOON-85 00:30:00 Monsoon in Bombay
SHOT MONSOON-85 00:00:00 00:04:10 Clouds gather over Marine Drive
SHOT MONSOON-85 00:04:10 00:19:30 Dabbawalas wade out of Churchgate station
SHOT MONSOON-85 00:19:30 00:28:40 Koli boats are hauled up at Versova
SHOT MONSOON-85 00:28:40 00:30:00 Closing titles over Powai lake
RECORD MONSOON-85 00:00:00 00:20:00 U-101 00:01:00
RECORD MONSOON-85 00:20:00 00:29:00 U-102 00:15:00
RECORD MONSOON-85 00:19:00 00:20:05 B-7 00:40:00
DAMAGE U-102 00:15:02 00:15:06
PROGRAM NEWS-850625 00:10:00 Batmya, 25 June 1985
SHOT NEWS-850625 00:00:20 00:02:00 Flooded tracks at Sion
RECORD NEWS-850625 00:00:00 00:10:00 U-102 00:01:00
RECORD NEWS-850625 00:00:00 00:10:00 B-9 00:00:30
QUIT
