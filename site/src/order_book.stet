// The day's orders, easiest first. The foreman's layouts were found by a search, and are tight, but
// they may not be the tightest that there are.
import ./items { Item }
import ./orders { Order }
import ./pieces { Pose }

pub const all: List<Order> = [
  Order {
    id: "three-drums",
    title: "Three Drums",
    note: "Drag the drums into a huddle, until the film reaches all the way round.",
    roll_inches: 120,
    items: [
      Item { name: "Olive oil", shape: :drum(20), is_wobbly: true },
      Item { name: "Molasses", shape: :drum(18), is_wobbly: true },
      Item { name: "Pickles", shape: :drum(16), is_wobbly: true },
    ],
    delivered: [Pose(-360, -230, 0), Pose(400, -330, 0), Pose(170, 410, 0)],
    foreman: [Pose(177, -88, 0), Pose(-197, -149, 0), Pose(-75, 168, 0)],
  },
  Order {
    id: "elbow-room",
    title: "Elbow Room",
    note: "The film bridges every hollow, so fill them. Turn an item by its yellow knob.",
    roll_inches: 131,
    items: [
      Item { name: "Corner desk", shape: :ell(26, 26, 9) },
      Item { name: "Varnish", shape: :drum(18), is_wobbly: true },
      Item { name: "Glue", shape: :drum(12), is_wobbly: true },
      Item { name: "Shelf", shape: :plank(26, 5) },
    ],
    delivered: [Pose(-110, -240, 0), Pose(350, 390, 0), Pose(350, -500, 0), Pose(-300, 460, 1)],
    foreman: [Pose(-110, 40, 12), Pose(-210, 140, 0), Pose(270, -60, 0), Pose(-35, -270, 12)],
  },
  Order {
    id: "mind-the-nails",
    title: "Mind the Nails",
    note: "Spiked corners tear the film. Point them inward, and bury them two inches deep.",
    roll_inches: 126,
    items: [
      Item { name: "Nails", shape: :crate(16, 16), sharp_corners: [0, 1] },
      Item { name: "Primer", shape: :drum(16), is_wobbly: true },
      Item { name: "Gloss", shape: :drum(16), is_wobbly: true },
      Item { name: "Skirting", shape: :plank(26, 5) },
    ],
    delivered: [Pose(420, 20, 22), Pose(-340, -20, 0), Pose(-30, -440, 0), Pose(-90, 430, 21)],
    foreman: [Pose(132, -119, 15), Pose(-244, -176, 0), Pose(-94, 107, 0), Pose(184, 126, 9)],
  },
  Order {
    id: "the-runts",
    title: "The Runts",
    note: "That gap in the middle is tempting, but a drum that the film can't touch falls over.",
    roll_inches: 153,
    items: [
      Item { name: "Cider", shape: :drum(20), is_wobbly: true },
      Item { name: "Stout", shape: :drum(20), is_wobbly: true },
      Item { name: "Porter", shape: :drum(18), is_wobbly: true },
      Item { name: "Mead", shape: :drum(18), is_wobbly: true },
      Item { name: "Bitters", shape: :drum(8), is_wobbly: true },
      Item { name: "Yeast", shape: :drum(9), is_wobbly: true },
    ],
    delivered: [
      Pose(360, 380, 0), Pose(200, -200, 0), Pose(-330, 80, 0), Pose(-350, -410, 0),
      Pose(-50, 370, 0), Pose(-460, 460, 0),
    ],
    foreman: [
      Pose(178, 94, 0), Pose(-177, -94, 0), Pose(-151, 284, 0), Pose(152, -284, 0),
      Pose(97, 362, 0), Pose(-102, -374, 0),
    ],
  },
  Order {
    id: "spooning",
    title: "Spooning",
    note: "Two pews make a fine cupboard. The polish is steady enough to go inside it.",
    roll_inches: 141,
    items: [
      Item { name: "Left pew", shape: :ell(28, 20, 8), sharp_corners: [3, 4] },
      Item { name: "Right pew", shape: :ell(28, 20, 8), sharp_corners: [0] },
      Item { name: "Candles", shape: :drum(12), is_wobbly: true },
      Item { name: "Polish", shape: :drum(12) },
      Item { name: "Incense", shape: :drum(10), is_wobbly: true },
    ],
    delivered: [
      Pose(40, 210, 21), Pose(-210, -390, 21), Pose(480, -140, 0), Pose(450, 440, 0),
      Pose(-490, 420, 0),
    ],
    foreman: [
      Pose(-17, -81, 8), Pose(121, -1, 20), Pose(-154, 302, 0), Pose(52, -41, 0),
      Pose(-335, 175, 0),
    ],
  },
  Order {
    id: "the-cactus",
    title: "The Cactus",
    note: "It's sharp at every corner. Build it a fence.",
    roll_inches: 134,
    items: [
      Item { name: "Cactus", shape: :crate(13, 13), sharp_corners: [0, 1, 2, 3] },
      Item { name: "Compost", shape: :drum(16), is_wobbly: true },
      Item { name: "Grit", shape: :drum(13), is_wobbly: true },
      Item { name: "Rainwater", shape: :drum(14), is_wobbly: true },
      Item { name: "Trellis", shape: :plank(30, 5) },
      Item { name: "Canes", shape: :plank(22, 4) },
    ],
    delivered: [
      Pose(-100, -470, 5), Pose(340, -90, 0), Pose(-10, 500, 0), Pose(-490, 210, 0),
      Pose(180, 250, 1), Pose(-170, -90, 0),
    ],
    foreman: [
      Pose(-7, -154, 15), Pose(-233, 30, 0), Pose(264, 83, 0), Pose(80, 281, 0),
      Pose(0, 93, 9), Pose(151, -237, 15),
    ],
  },
  Order {
    id: "lumber-yard",
    title: "Lumber Yard",
    note: "The mirror is standing on its edge, so it needs the film as much as any drum.",
    roll_inches: 134,
    items: [
      Item { name: "Joist", shape: :plank(38, 6) },
      Item { name: "Rafter", shape: :plank(30, 6), sharp_corners: [1, 2] },
      Item { name: "Offcut", shape: :plank(18, 6), sharp_corners: [0, 1, 2, 3] },
      Item { name: "Mirror", shape: :plank(26, 4), is_wobbly: true },
      Item { name: "Creosote", shape: :drum(14), is_wobbly: true },
      Item { name: "Sawdust", shape: :drum(11), is_wobbly: true },
    ],
    delivered: [
      Pose(200, -100, 0), Pose(210, -460, 1), Pose(-450, -310, 21), Pose(-370, 240, 2),
      Pose(390, 460, 0), Pose(70, 210, 0),
    ],
    foreman: [
      Pose(0, 100, 0), Pose(31, 220, 12), Pose(64, -20, 0), Pose(-11, 320, 12),
      Pose(20, -220, 0), Pose(-226, -70, 0),
    ],
  },
  Order {
    id: "band-on-tour",
    title: "Band on Tour",
    note: "They're on stage at eight, and nobody packed the flight cases.",
    roll_inches: 159,
    items: [
      Item { name: "Piano", shape: :ell(30, 24, 11), sharp_corners: [1] },
      Item { name: "Bass drum", shape: :drum(20), is_wobbly: true },
      Item { name: "Snare", shape: :drum(12), is_wobbly: true },
      Item { name: "Tom-tom", shape: :drum(10), is_wobbly: true },
      Item { name: "Amplifier", shape: :crate(14, 11), sharp_corners: [0, 2] },
      Item { name: "Guitar", shape: :plank(28, 6) },
    ],
    delivered: [
      Pose(-220, 130, 22), Pose(440, -70, 0), Pose(280, -520, 0), Pose(-380, -250, 0),
      Pose(390, 430, 3), Pose(-100, -370, 3),
    ],
    foreman: [
      Pose(-120, 50, 0), Pose(220, -126, 0), Pose(300, 184, 0), Pose(-18, -310, 0),
      Pose(-90, -70, 18), Pose(-36, 350, 12),
    ],
  },
  Order {
    id: "three-elbows",
    title: "Three Elbows",
    note: "An elbow would make a lovely outside corner, if only these weren't so sharp.",
    roll_inches: 153,
    items: [
      Item { name: "Flue", shape: :ell(24, 24, 8), sharp_corners: [5] },
      Item { name: "Duct", shape: :ell(22, 18, 7), sharp_corners: [5] },
      Item { name: "Downpipe", shape: :ell(18, 18, 6), sharp_corners: [0, 4] },
      Item { name: "Boiler", shape: :drum(17), is_wobbly: true },
      Item { name: "Solder", shape: :drum(9), is_wobbly: true },
      Item { name: "Putty", shape: :drum(11), is_wobbly: true },
    ],
    delivered: [
      Pose(530, 110, 3), Pose(-90, -180, 5), Pose(-50, 380, 5), Pose(330, -480, 0),
      Pose(-500, -220, 0), Pose(-480, 160, 0),
    ],
    foreman: [
      Pose(-275, 9, 15), Pose(295, 89, 3), Pose(12, 316, 9), Pose(64, -231, 0),
      Pose(338, 61, 0), Pose(-318, 9, 0),
    ],
  },
  Order {
    id: "museum-loan",
    title: "Museum Loan",
    note: "It's all priceless, and half of it is pointed.",
    roll_inches: 150,
    items: [
      Item { name: "Meteorite", shape: :crate(12, 12), sharp_corners: [0, 1, 2, 3] },
      Item { name: "Sphinx", shape: :ell(28, 20, 9), sharp_corners: [0, 3] },
      Item { name: "Harpoon", shape: :plank(32, 4), sharp_corners: [1, 2] },
      Item { name: "Portrait", shape: :plank(24, 4), is_wobbly: true },
      Item { name: "Ming vase", shape: :drum(12), is_wobbly: true },
      Item { name: "Urn", shape: :drum(15), is_wobbly: true },
      Item { name: "Clock", shape: :crate(10, 10), is_wobbly: true },
    ],
    delivered: [
      Pose(-60, 490, 5), Pose(-260, -290, 5), Pose(300, -180, 21), Pose(-310, 170, 1),
      Pose(100, -440, 0), Pose(260, 250, 0), Pose(480, -30, 21),
    ],
    foreman: [
      Pose(-20, -100, 6), Pose(0, -200, 12), Pose(-40, 60, 0), Pose(320, -45, 18),
      Pose(-130, 220, 0), Pose(139, 250, 0), Pose(-240, -80, 18),
    ],
  },
  Order {
    id: "the-hedgehog",
    title: "The Hedgehog",
    note: "There are twelve sharp corners here, and not much to hide them behind.",
    roll_inches: 151,
    items: [
      Item { name: "Saw blades", shape: :crate(14, 10), sharp_corners: [0, 1, 2, 3] },
      Item { name: "Tacks", shape: :crate(9, 9), sharp_corners: [0, 1, 2, 3] },
      Item { name: "Scythes", shape: :ell(20, 16, 6), sharp_corners: [0, 1, 3, 4] },
      Item { name: "Tar", shape: :drum(15), is_wobbly: true },
      Item { name: "Grease", shape: :drum(13), is_wobbly: true },
      Item { name: "Pitch", shape: :drum(13), is_wobbly: true },
      Item { name: "Wax", shape: :drum(11), is_wobbly: true },
      Item { name: "Gatepost", shape: :plank(30, 5) },
    ],
    delivered: [
      Pose(-470, 180, 1), Pose(-280, -510, 22), Pose(390, 80, 21), Pose(-60, 440, 0),
      Pose(70, -500, 0), Pose(410, -240, 0), Pose(270, 490, 0), Pose(-160, -200, 1),
    ],
    foreman: [
      Pose(37, 112, 18), Pose(173, -118, 12), Pose(103, 172, 18), Pose(-67, -183, 0),
      Pose(-187, 298, 0), Pose(-233, 42, 0), Pose(155, -318, 0), Pose(313, 1, 6),
    ],
  },
  Order {
    id: "closing-time",
    title: "Closing Time",
    note: "This is the last pallet, and the last of the wrap. Turn the lights off as you go.",
    roll_inches: 170,
    items: [
      Item { name: "Front desk", shape: :ell(28, 22, 9), sharp_corners: [5] },
      Item { name: "Old sofa", shape: :ell(24, 18, 8), sharp_corners: [4] },
      Item { name: "Safe", shape: :crate(12, 12), sharp_corners: [0, 1, 2, 3] },
      Item { name: "Shop sign", shape: :plank(34, 5), sharp_corners: [0] },
      Item { name: "Ladder", shape: :plank(24, 4), is_wobbly: true },
      Item { name: "Cooler", shape: :drum(14), is_wobbly: true },
      Item { name: "Coffee", shape: :drum(11), is_wobbly: true },
      Item { name: "Mop tub", shape: :drum(10), is_wobbly: true },
      Item { name: "Fern", shape: :drum(9), is_wobbly: true },
    ],
    delivered: [
      Pose(360, -400, 0), Pose(220, 430, 0), Pose(-190, -510, 0), Pose(100, 70, 23),
      Pose(-260, -180, 1), Pose(-470, 50, 0), Pose(-260, 480, 0), Pose(520, 220, 0),
      Pose(-470, -450, 0),
    ],
    foreman: [
      Pose(-230, -160, 18), Pose(270, 120, 6), Pose(-130, 240, 0), Pose(40, -68, 18),
      Pose(-19, 400, 12), Pose(230, -260, 0), Pose(-300, -170, 0), Pose(350, 140, 0),
      Pose(-340, 210, 0),
    ],
  },
]
