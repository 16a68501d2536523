1. Hollow Spindle: jade (stone), Duval (forger), Turret (upstairs), scorched (mishap)
2. Impatient Doorknob: silver (metal), Zelenka (forger), Orangery (in the garden), stolen (crime)
3. Sleepless Astrolabe: jade (stone), Hildreth (hermit), Crypt (underground), smuggled (crime)
4. Blind Crown: pewter (metal), Anselm (hermit), Maze (in the garden), ransomed (crime)
5. Midnight Hourglass: silver (metal), Tenzin (hermit), Crypt (underground), scorched (mishap)
6. Laughing Moth: ebony (once alive), Quill (clockmaker), Aviary (in the garden), sunk (mishap)
7. Sulking Egg: marble (stone), Tenzin (hermit), Attic (upstairs), mislaid (mishap)
8. Nameless Candlestick: brass (metal), Zelenka (forger), Cistern (underground), ransomed (crime)
9. Lovesick Fan: amber (once alive), Duval (forger), Turret (upstairs), mislaid (mishap)
10. Crooked Mermaid: silver (metal), Hildreth (hermit), Cistern (underground), mislaid (mishap)
11. Leaning Chalice: obsidian (stone), Rook (forger), Orangery (in the garden), stolen (crime)
12. Restless Teapot: amber (once alive), Hildreth (hermit), Belfry (upstairs), pawned (deal)
13. Grinning Mirror: silver (metal), Zelenka (forger), Attic (upstairs), ransomed (crime)
14. Silent Mask: obsidian (stone), Okafor (clockmaker), Turret (upstairs), bartered (deal)
15. Penitent Octopus: silver (metal), Tenzin (hermit), Vault (underground), bartered (deal)
16. Haunted Tortoise: brass (metal), Marchetti (forger), Cistern (underground), bartered (deal)
17. Prophetic Rattle: ebony (once alive), Tenzin (hermit), Vault (underground), wagered (deal)
18. Borrowed Monocle: marble (stone), Marchetti (forger), Orangery (in the garden), sunk (mishap)
19. Lesser Weathervane: brass (metal), Marchetti (forger), Aviary (in the garden), buried (mishap)
20. Two-Faced Slipper: brass (metal), Tanaka (clockmaker), Aviary (in the garden), wagered (deal)
21. Ferryman's Bell: pewter (metal), Zelenka (forger), Maze (in the garden), smuggled (crime)
22. Weeping Beetle: coral (once alive), Duval (forger), Maze (in the garden), buried (mishap)
23. Tidal Heron: jade (stone), Anselm (hermit), Attic (upstairs), sunk (mishap)
24. Wandering Comb: marble (stone), Tanaka (clockmaker), Aviary (in the garden), sunk (mishap)
25. Dowager's Compass: amber (once alive), Okafor (clockmaker), Gazebo (in the garden), scorched (mishap)
26. Jealous Inkwell: bone (once alive), Anselm (hermit), Attic (upstairs), wagered (deal)
27. Forgetful Fox: pewter (metal), Tanaka (clockmaker), Maze (in the garden), bartered (deal)
28. Humming Lantern: bone (once alive), Quill (clockmaker), Cistern (underground), sunk (mishap)
29. Lunar Drum: coral (once alive), Marchetti (forger), Crypt (underground), pawned (deal)
30. Lucky Casket: amber (once alive), Anselm (hermit), Vault (underground), buried (mishap)
31. Drowsy Metronome: bone (once alive), Quill (clockmaker), Maze (in the garden), pawned (deal)
32. Dancing Pipe: bone (once alive), Quill (clockmaker), Cistern (underground), scorched (mishap)
33. Bottomless Chessman: coral (once alive), Tenzin (hermit), Crypt (underground), mislaid (mishap)
34. Endless Locket: amber (once alive), Okafor (clockmaker), Gazebo (in the garden), smuggled (crime)
35. Dreaming Owl: ebony (once alive), Quill (clockmaker), Crypt (underground), buried (mishap)
36. Nesting Ladle: marble (stone), Duval (forger), Vault (underground), bartered (deal)
37. Pilgrim's Spyglass: obsidian (stone), Anselm (hermit), Belfry (upstairs), ransomed (crime)
38. Giant's Snuffbox: bone (once alive), Hildreth (hermit), Orangery (in the garden), smuggled (crime)
39. Miniature Abacus: ebony (once alive), Rook (forger), Belfry (upstairs), wagered (deal)
40. Shivering Dice: ebony (once alive), Tanaka (clockmaker), Vault (underground), stolen (crime)
41. Bashful Orrery: coral (once alive), Zelenka (forger), Gazebo (in the garden), scorched (mishap)
42. Thirsty Hare: jade (stone), Rook (forger), Gazebo (in the garden), smuggled (crime)
43. Backward Birdcage: pewter (metal), Rook (forger), Turret (upstairs), stolen (crime)
44. Sighing Sextant: obsidian (stone), Marchetti (forger), Orangery (in the garden), buried (mishap)
45. Folding Globe: marble (stone), Tanaka (clockmaker), Belfry (upstairs), stolen (crime)
46. Brooding Gauntlet: obsidian (stone), Okafor (clockmaker), Belfry (upstairs), mislaid (mishap)
47. Whistling Key: pewter (metal), Okafor (clockmaker), Gazebo (in the garden), pawned (deal)
48. False Sundial: coral (once alive), Duval (forger), Aviary (in the garden), pawned (deal)
49. Clockwork Flute: brass (metal), Hildreth (hermit), Attic (upstairs), ransomed (crime)
50. Patient Thimble: jade (stone), Rook (forger), Turret (upstairs), wagered (deal)
