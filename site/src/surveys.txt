first_shift: layout 6e5413803a8445ea, par 4
empty: 1-6 ss stall before 8, 7-18 ss Sapphire, 19-19 sF stall before 7, 20-28 FsF Emerald, 29-35 FFs Emerald, 36-60 FFF Ruby
sand: 1-17 ss Sapphire, 18-18 sF stall before 7, 19-27 sF Emerald, 28-39 FsF Emerald, 40-47 FFs Emerald, 48-60 FFF Ruby
iron: 1-16 ss Sapphire, 17-36 sF Emerald, 37-51 FsF Emerald, 52-60 FFs Emerald

long_drop: layout 2f56921f131ad7ba, par 6
empty: 1-5 ss Ruby, 6-9 sFs Ruby, 10-21 sFFs Topaz, 22-24 sFFF Sapphire, 25-32 FsF Sapphire, 33-41 FFs Sapphire, 42-60 FFF Emerald
sand: 1-6 ss Ruby, 7-11 sFs Ruby, 12-26 sFFs Topaz, 27-34 sFFF Sapphire, 35-43 FsF Sapphire, 44-55 FFs Sapphire, 56-60 FFF Emerald
iron: 1-7 ss Ruby, 8-13 sFs Ruby, 14-33 sFFs Topaz, 34-45 sFFF Sapphire, 46-55 FsF Sapphire, 56-60 FFs Sapphire

pay_dirt: layout a9c367e683bb39b4, par 7
empty: 1-3 ss Emerald, 4-7 sFs Emerald, 8-12 sFF Ruby, 13-26 Fss Amethyst, 27-31 FsF Topaz, 32-45 FFs Topaz, 46-60 FFF Sapphire
sand: 1-3 ss Emerald, 4-8 sFs Emerald, 9-17 sFF Ruby, 18-28 Fss Amethyst, 29-42 FsF Topaz, 43-52 FFs Topaz, 53-60 FFF Sapphire
iron: 1-2 ss Emerald, 3-8 sFs Emerald, 9-24 sFF Ruby, 25-32 Fss Amethyst, 33-55 FsF Topaz, 56-60 FFs Topaz

dead_weight: layout 24d298d6b2b0fe08, par 7
empty: 1-20 ss Emerald, 21-35 FssF Topaz, 36-39 FsFs Topaz, 40-45 FsFF Sapphire, 46-60 FF Ruby
sand: 1-29 ss Emerald, 30-47 FssF Topaz, 48-52 FsFs Topaz, 53-60 FsFF Sapphire
iron: 1-29 ss Emerald, 30-38 sFs Amethyst, 39-60 FssF Topaz

crooked_seam: layout 2d88381ddceab837, par 9
empty: 1-9 s stall before 2, 10-18 sss stall before 17, 19-23 sFs Emerald, 24-30 sFFs Topaz, 31-34 sFFF Sapphire, 35-41 Fss Turquoise, 42-45 FsFs Topaz, 46-54 FFs Turquoise, 55-60 FFFs Topaz
sand: 1-12 s stall before 2, 13-24 sss stall before 17, 25-31 sFs Emerald, 32-39 sFFs Topaz, 40-47 sFFF Sapphire, 48-50 FsFs Topaz, 51-60 FsFF Amethyst
iron: 1-16 s stall before 2, 17-23 sss stall before 17, 24-32 sss Topaz, 33-40 sFs Emerald, 41-49 sFFs Topaz, 50-60 sFFF Sapphire

canary_leap: layout 099c9521481975dd, par 9
empty: 1-9 s stall before 2, 10-10 ss stall before 9, 11-19 sss Amethyst, 20-26 sFss Topaz, 27-29 sFsF Amethyst, 30-30 sFFs Sapphire, 31-34 Fs Ruby, 35-39 FFs Ruby, 40-60 FFF Turquoise
sand: 1-12 s stall before 2, 13-26 sss Amethyst, 27-30 sFss Topaz, 31-34 sFsF Amethyst, 35-42 sFFs Sapphire, 43-45 Fs Ruby, 46-52 FFs Ruby, 53-60 FFF Turquoise
iron: 1-16 s stall before 2, 17-26 sss Amethyst, 27-34 ssF Turquoise, 35-40 sFsF Amethyst, 41-49 sFFs Sapphire, 50-55 sFFF Emerald, 56-59 Fs Ruby, 60-60 FFs Ruby

fools_gold: layout 0091bf64f226c2f3, par 10
empty: 1-1 s stall before 3, 2-7 sss stall before 14, 8-12 ssss Amber, 13-18 sFsss Amber, 19-21 sFssF Turquoise, 22-25 sFsF Emerald, 26-34 FssF Turquoise, 35-43 FFs Amethyst, 44-60 FFF Topaz
sand: 1-16 ssss Amber, 17-21 sFsss Amber, 22-27 sFssF Turquoise, 28-33 sFsF Emerald, 34-35 sFFF Turquoise, 36-39 FssF Turquoise, 40-46 FsF Emerald, 47-60 FFF Topaz
iron: 1-14 ssss Amber, 15-21 ssF Sapphire, 22-26 sFsss Amber, 27-35 sFssF Turquoise, 36-43 sFsF Emerald, 44-46 sFFF Turquoise, 47-60 FsF Emerald

tinkers_knot: layout f295ce5618df114a, par 12
empty: 1-9 s stall before 2, 10-12 ss stall before 4, 13-30 ss stall before 7, 31-34 ssss Turquoise, 35-35 sFsss Amber, 36-43 sFssF Spinel, 44-44 sFsF Sapphire, 45-47 Fsss Amber, 48-52 FsFF Sapphire, 53-60 FFF Emerald
sand: 1-13 s stall before 2, 14-15 ss stall before 4, 16-32 ss stall before 7, 33-36 ssss Turquoise, 37-42 sssF Amethyst, 43-46 ssFs Topaz, 47-57 sFssF Spinel, 58-60 sFsF Sapphire
iron: 1-16 s stall before 2, 17-19 ss stall before 4, 20-36 ss stall before 7, 37-40 ssss Turquoise, 41-47 sssF Amethyst, 48-51 ssFs Topaz, 52-60 ssFF Amethyst

bat_hollow: layout 53900b8c8eae0988, par 12
empty: 1-9 s stall before 2, 10-12 ss stall before 5, 13-14 ssF stall before 8, 15-15 ssFs stall before 12, 16-17 sF stall before 4, 18-21 sFsFs Turquoise, 22-22 sFsFF Amethyst, 23-33 Fss Sapphire, 34-35 FFss Sapphire, 36-45 FFsFs Spinel, 46-60 FFF Ruby
sand: 1-12 s stall before 2, 13-15 ss stall before 5, 16-17 ssF stall before 8, 18-18 ssFs stall before 12, 19-20 ssFss Emerald, 21-22 sF stall before 4, 23-24 sFsFs Turquoise, 25-26 sFsFF Amethyst, 27-27 sFF stall before 15, 28-31 sFFs Amethyst, 32-41 Fss Sapphire, 42-44 FsFs Spinel, 45-45 FFsFs Spinel, 46-60 FFsFF Amber
iron: 1-16 s stall before 2, 17-18 ss stall before 5, 19-19 sss Ruby, 20-20 ssF stall before 8, 21-21 ssFs stall before 12, 22-27 ssFss Emerald, 28-28 sF stall before 4, 29-32 sFsFF Amethyst, 33-35 sFFs Amethyst, 36-41 sFFF Topaz, 42-52 FsFs Spinel, 53-58 FsFF Amber, 59-60 FFsFF Amber

old_workings: layout 1029792b900a54ee, par 13
empty: 1-13 sss Emerald, 14-29 FsssF Spinel, 30-36 FsFs Sapphire, 37-42 FsFFs Amber, 43-45 FsFFF Turquoise, 46-50 FFs Ruby, 51-55 FFFs Amethyst, 56-60 FFFF Topaz
sand: 1-7 sss Emerald, 8-13 ssFss Spinel, 14-15 ssFsF Peridot, 16-19 sF Emerald, 20-38 FsssF Spinel, 39-39 FssFFs Amber, 40-41 FsFs Sapphire, 42-49 FsFFs Amber, 50-60 FsFFF Turquoise
iron: 1-1 ssFss Spinel, 2-9 ssFsF Peridot, 10-26 sF Emerald, 27-48 FsssF Spinel, 49-50 FssFFs Amber, 51-51 FssFFF Turquoise, 52-57 FsFFs Amber, 58-60 FsFFF Turquoise

needles_eye: layout 5085207f4d1f1c96, par 13
empty: 1-9 s stall before 2, 10-14 sss stall before 9, 15-15 sssss Peridot, 16-17 ssssF Sapphire, 18-18 sssFs stall before 20, 19-20 sssFss Spinel, 21-21 sssFF stall before 19, 22-24 ssF Ruby, 25-26 sF stall before 8, 27-35 Fs Amethyst, 36-37 FFs Emerald, 38-45 FFFs Amethyst, 46-52 FFFFs Topaz, 53-60 FFFFF Peridot
sand: 1-12 s stall before 2, 13-17 sss stall before 9, 18-18 sssss Peridot, 19-21 ssssF Sapphire, 22-25 sssFss Spinel, 26-26 sssFF stall before 19, 27-28 sssFFs Amber, 29-32 ssF Ruby, 33-35 sF stall before 14, 36-36 sF stall before 19, 37-47 Fs Amethyst, 48-49 FFs Emerald, 50-60 FFFs Amethyst
iron: 1-16 s stall before 2, 17-20 sss stall before 9, 21-21 sssss Peridot, 22-27 ssssF Sapphire, 28-29 sssFss Spinel, 30-31 sssFsF Amber, 32-32 sssFF stall before 19, 33-34 sssFFs Amber, 35-37 sssFFF Turquoise, 38-43 ssF Ruby, 44-46 sFs Amber, 47-48 sFF Turquoise, 49-60 Fs Amethyst

mother_lode: layout 0fdbe88eeae7df75, par 15
empty: 1-2 ss Ruby, 3-8 sFss stall before 27, 9-10 sFsF stall before 27, 11-16 sFFss Amethyst, 17-17 sFFsF Topaz, 18-20 sFFFs Peridot, 21-29 FssF Topaz, 30-45 FsFs Peridot, 46-50 FFs Emerald, 51-52 FFFss Amber, 53-56 FFFsF Turquoise, 57-60 FFFF Sapphire
sand: 1-1 ss Ruby, 2-6 sFss stall before 27, 7-7 sFss Diamond, 8-13 sFsF Diamond, 14-18 sFFss Amethyst, 19-22 sFFsF Topaz, 23-28 sFFFs Peridot, 29-31 FssF Topaz, 32-40 FsFs Peridot, 41-60 FsFF Spinel
iron: 1-6 sFss Diamond, 7-15 sFsF Diamond, 16-21 sFFss Amethyst, 22-27 sFFsF Topaz, 28-34 sFFFs Peridot, 35-38 sFFFF Spinel, 39-39 FsFs Peridot, 40-60 FsFF Spinel
