three-drums: roll of 120 inches, stars at 0 46 69 tenths
Olive oil: drum 20, wobbly, spikes []
Molasses: drum 18, wobbly, spikes []
Pickles: drum 16, wobbly, spikes []

elbow-room: roll of 131 inches, stars at 0 55 83 tenths
Corner desk: ell 26 by 26 by 9, steady, spikes []
Varnish: drum 18, wobbly, spikes []
Glue: drum 12, wobbly, spikes []
Shelf: plank 26 by 5, steady, spikes []

mind-the-nails: roll of 126 inches, stars at 0 57 85 tenths
Nails: crate 16 by 16, steady, spikes [0 1]
Primer: drum 16, wobbly, spikes []
Gloss: drum 16, wobbly, spikes []
Skirting: plank 26 by 5, steady, spikes []

the-runts: roll of 153 inches, stars at 0 71 106 tenths
Cider: drum 20, wobbly, spikes []
Stout: drum 20, wobbly, spikes []
Porter: drum 18, wobbly, spikes []
Mead: drum 18, wobbly, spikes []
Bitters: drum 8, wobbly, spikes []
Yeast: drum 9, wobbly, spikes []

spooning: roll of 141 inches, stars at 0 69 104 tenths
Left pew: ell 28 by 20 by 8, steady, spikes [3 4]
Right pew: ell 28 by 20 by 8, steady, spikes [0]
Candles: drum 12, wobbly, spikes []
Polish: drum 12, steady, spikes []
Incense: drum 10, wobbly, spikes []

the-cactus: roll of 134 inches, stars at 0 68 102 tenths
Cactus: crate 13 by 13, steady, spikes [0 1 2 3]
Compost: drum 16, wobbly, spikes []
Grit: drum 13, wobbly, spikes []
Rainwater: drum 14, wobbly, spikes []
Trellis: plank 30 by 5, steady, spikes []
Canes: plank 22 by 4, steady, spikes []

lumber-yard: roll of 134 inches, stars at 0 74 111 tenths
Joist: plank 38 by 6, steady, spikes []
Rafter: plank 30 by 6, steady, spikes [1 2]
Offcut: plank 18 by 6, steady, spikes [0 1 2 3]
Mirror: plank 26 by 4, wobbly, spikes []
Creosote: drum 14, wobbly, spikes []
Sawdust: drum 11, wobbly, spikes []

band-on-tour: roll of 159 inches, stars at 0 88 132 tenths
Piano: ell 30 by 24 by 11, steady, spikes [1]
Bass drum: drum 20, wobbly, spikes []
Snare: drum 12, wobbly, spikes []
Tom-tom: drum 10, wobbly, spikes []
Amplifier: crate 14 by 11, steady, spikes [0 2]
Guitar: plank 28 by 6, steady, spikes []

three-elbows: roll of 153 inches, stars at 0 88 132 tenths
Flue: ell 24 by 24 by 8, steady, spikes [5]
Duct: ell 22 by 18 by 7, steady, spikes [5]
Downpipe: ell 18 by 18 by 6, steady, spikes [0 4]
Boiler: drum 17, wobbly, spikes []
Solder: drum 9, wobbly, spikes []
Putty: drum 11, wobbly, spikes []

museum-loan: roll of 150 inches, stars at 0 94 141 tenths
Meteorite: crate 12 by 12, steady, spikes [0 1 2 3]
Sphinx: ell 28 by 20 by 9, steady, spikes [0 3]
Harpoon: plank 32 by 4, steady, spikes [1 2]
Portrait: plank 24 by 4, wobbly, spikes []
Ming vase: drum 12, wobbly, spikes []
Urn: drum 15, wobbly, spikes []
Clock: crate 10 by 10, wobbly, spikes []

the-hedgehog: roll of 151 inches, stars at 0 97 145 tenths
Saw blades: crate 14 by 10, steady, spikes [0 1 2 3]
Tacks: crate 9 by 9, steady, spikes [0 1 2 3]
Scythes: ell 20 by 16 by 6, steady, spikes [0 1 3 4]
Tar: drum 15, wobbly, spikes []
Grease: drum 13, wobbly, spikes []
Pitch: drum 13, wobbly, spikes []
Wax: drum 11, wobbly, spikes []
Gatepost: plank 30 by 5, steady, spikes []

closing-time: roll of 170 inches, stars at 0 110 165 tenths
Front desk: ell 28 by 22 by 9, steady, spikes [5]
Old sofa: ell 24 by 18 by 8, steady, spikes [4]
Safe: crate 12 by 12, steady, spikes [0 1 2 3]
Shop sign: plank 34 by 5, steady, spikes [0]
Ladder: plank 24 by 4, wobbly, spikes []
Cooler: drum 14, wobbly, spikes []
Coffee: drum 11, wobbly, spikes []
Mop tub: drum 10, wobbly, spikes []
Fern: drum 9, wobbly, spikes []
