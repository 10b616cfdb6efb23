# Reviews

The three bugs below have since been fixed, as have the order lost to full storage and the line breaks in a title. README.md says what holds today.

## 2027-01-08, after Rename

### Bugs

**1. Opening a link while another tab saves loses an order or a best, without a word.**

- *Input:* open two different order links in two tabs together, by middle-clicking both on another page, or by sending two tabs to them at once.
  - *Right answer:* both are in Your orders, and each tab plays its own. README.md says "Opening one adds the order and opens it".
  - *What it did:* kept only one. The other tab showed Three Drums, with no message and no link left in its address. With nothing saved, clicks with no pause between them lost an order 4 times in 4, and clicks 0.15 s apart never did. With 48 orders of twelve drums kept, clicks 0.15 s apart lost one 4 times in 4, and 0.3 s apart never did. Of five links opened at once, one or two were kept.
- *Input:* keep 48 such orders, and have the foreman's Three Drums ready to wrap, with no best. Send a second tab to a new order's link, and press Wrap it in the first 0.1 to 0.3 s later.
  - *Right answer:* a best of 9.2. README.md says that opening one order never changes another's draft or best.
  - *What it did:* said "Shipped with 9.2 in left", but showed no best, and the save had none, 5 times in 5. With no orders kept, it did so only at 0.1 s.

**2. Undo at the bench stops short (minor).**

- *Input:* at the bench, start afresh from Spooning, and then from Three Drums. Pick Pickles, hold Shift+Left until it has gone 25 inches, and Shift+Right until it's back. Undo as far as it goes.
- *Right answer:* Spooning's items come back. README.md says "Undo covers every change to its items, until the bench is left or another tab changes them", and Start afresh says "You can undo this".
- *What it did:* Undo went gray after the 1,000 nudges, with the three drums still there. The earlier bench is gone.

### For the owner to decide

README.md names or allows each of these, and each was seen.

- **A rename can be refused for a repeated title,** if the other order has the same items and foreman's layout. The ticket says that titles may repeat. A player who has already published "Rwo" again as "Row" will meet this.
- **A damaged save hides every best, and the page doesn't say so.** With one draft's turn set to 24 by hand, all the orders were Waiting. The old text is set aside, but the page has no way to get it back.
- **A tab with the version before Rename can delete the wrong order.** Rename Rwo to Row, and follow Rwo's earlier link, so that there are two. The old tab lists one "Rwo". Deleting it there deletes Row and its best, and leaves Rwo.
- **A title can be invisible.** A zero-width space alone counts as one character, and is accepted.

### What was tried, and held

All but the turns were tried on the built page in Chromium.

- **The proved rules:** 840 random drags, turns, keys and undos over the twelve orders. After each, a separate model checked the tape, each Loose and bare stamp, Wrap it, overlaps and the pallet's edge. Every draft and best came back after a reload.
- **Turns:** none of the 41 refused turns of 15 degrees in the foreman's layouts had room, on a grid of tenths of an inch.
- **Rename:** by mouse, keys and touch, at 390 by 800 and 667 by 375, with fifty orders, and by a double click on Save. Titles had emoji, loose accents, markup, right-to-left marks and odd spaces. No key reached the pallet from a dialog.
- **Saves:** a renamed order's earlier link, a save from the version before Rename, going Back to a page after another tab had wrapped and renamed its order, and full storage, which is reported.
- **The bench:** copying each of the twelve and reloading, and adding to and publishing crowded pallets. Nothing that was timed, there or with fifty orders, took over half a second.

Other browsers, a real phone, sound and a screen reader weren't tried.

## 2027-01-08, a second look

The code is the same as for the review above, so its two bugs stand. This one looked elsewhere.

### Bugs

**1. In high contrast, every wrap shows three stars (minor).**

- *Input:* turn on forced colors, as a contrast theme in Windows does. Here that was Chromium's emulation of `forced-colors: active`. In the foreman's Three Drums, with no best, pick Pickles, press Down four times, and wrap it for 2.7 in.
- *Right answer:* one star. README.md gives two for half of what the foreman saves, which is 4.6 in here.
- *What it did:* the shipping label and "Your best" each showed three solid black stars, all alike. The order's stars in Orders, its totals and the label for a screen reader all had one.

### For the owner to decide

Each of these was seen.

- **An order that's added while storage is full isn't saved once there's room.** Fill the storage, follow a new link, free the storage, and move an item. The move is saved, with the bests that were waiting, but the order isn't, and a reload shows Three Drums. The page does warn that changes couldn't be saved. Once that's dismissed, though, the next wrap that can't be saved shows "Your best" with no new warning.
- **An item's form overwrites another tab's change.** Open Change for a 10 by 10 crate. In a second tab, make it 20 wide and spike a corner. Back in the first, tick Wobbly and save. It's 10 by 10 again, with no spike and no message.
- **A handmade link's title can have line breaks,** which the forms can't type. With "a", 22 line breaks and "b", at 1280 by 800, the packing list has no height, and Wrap it is below the window.
- **Publish can miss a delivery that's about 3 inches short of film,** where README.md says "only just". One was two 37 by 8 planks, a 19 by 21 crate and drums of 24, 18 and 19, set out loosely for a roll of 281. A handmade link to that order opens 2.9 in short. It's rare, as below.

### What was tried, and held

All of it was on the built page in Chromium.

- **Publish:** 691 random loads of 3 to 12 items, each with a roll at most about 13 inches under the longest delivery that a separate search found. Three were refused, all with rolls over 280.
- **Two tabs taking turns:** 3,875 random steps by mouse, keys and touch, with keys, a second finger and the other tab's buttons pressed in the middle of drags. Nothing panicked, none of the twelve bests was lost, and no layout was left unsaved. Also tried were a frozen tab, and deleting one order while another tab asks about the next.
- **Links:** with a query, bad escapes, 200,000 nested brackets, 100,000 spikes, huge sizes, a lone surrogate, and `__proto__` as a name. Each opened or was refused. A link that arrived while Delete was asking canceled the question.
- **Interruptions:** a reload during a drag and during the spin, leaving for the bench during the spin, and double clicks and taps on Wrap it, Repack, Next order, Publish and an order's picture.
- **The browser:** storage blocked or cleared, no clipboard, an input method in the bench's title, and Caps Lock.
- **Windows:** 21 sizes from 320 by 256 to 2560 by 1300, with twelve items and a title of 24 characters. Every button could be reached in play, at the bench, and in the item's form, Orders and the help. At three sizes, no corner's switch hid another on the thinnest and smallest shapes.
- **Speed:** on a crowded pallet, with the processor slowed four times, no step of a drag or refused turn took a tenth of a second.

It wasn't settled whether a player can always get from a very crowded delivery to a wrap. Other browsers, a real phone, sound and a screen reader still weren't tried.
