Person,           Grant,             Months,        Percent
Amara Okafor,     NSF Coral Reefs,   Oct–Dec 2026,  30
Amara Okafor,     NOAA Tide Gauges,  Oct–Dec 2026,  20
Amara Okafor,     Department funds,  Oct–Dec 2026,  50
Chen Wei,         DOE Solar Films,   Oct–Dec 2026,  75
Chen Wei,         Quill Fellowship,  Oct–Dec 2026,  25
Dalia Haddad,     NIH Sleep Study,   Oct–Dec 2026,  30
Dalia Haddad,     NIH Memory Trial,  Oct–Dec 2026,  25
Elias Lindqvist,  NSF Coral Reefs,   Oct–Dec 2026,  60
Elias Lindqvist,  USDA Soil Carbon,  Oct–Dec 2026,  40
Farah Mahmood,    DOE Solar Films,   Oct–Dec 2026,  15
Grace Tanaka,     NIH Sleep Study,   Oct–Dec 2026,  12.5
Hana Novak,       Mellon Archive,    Oct–Dec 2026,  30
Ivan Petrov,      NSF Coral Reefs,   Oct 2026,      35
Ivan Petrov,      USDA Soil Carbon,  Oct 2026,      15
