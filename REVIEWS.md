# Reviews

The five bugs below have since been mended. The owner has answered the seven questions with no
change to the game, and README.md gives its limits.

## January 9, 2027, a second look, at 0469023

The code is the same as in the review below, whose findings still stand. I played the built page in
Chromium, and looked where that one didn't. No real phone or other browser was tried.

### Bugs

1. **A page that was pinched larger can't be pinched back during a summer, and Pause is off the
   screen.**
   - Input: on a touch screen of 390 by 700, spread two fingers on the title's card, just above
     Hatch, to read its small help at 1.4 times the size. Tap Hatch. Pinch in, anywhere.
   - Right: the whole game can be seen, or can be brought back into view. The player needs the date
     to choose where to freeze, and README.md gives Pause and Mute to a finger.
   - Seen: the calendar, leaves, growth, advice, Pause and Mute are all off the screen, and the curl
     button, the warmth and the map are cut. Pinches at seven places, a drag and a double tap left
     it so, in two tries of two. The pinches steered the caterpillar instead, and the summer ran on.
     A reload keeps the zoom too. Pinching on a card does undo it, as on the title.

2. **Once the browser's graphics have been reset, the ground is gone and the picture smears.**
   - Input: in Chromium with its canvases on the GPU, hatch and pause. Restart the GPU process, as a
     driver's reset does. Resume, and crawl. I used DevTools' `Browser.crashGpuProcess`, with
     `--enable-gpu --enable-gpu-rasterization --ignore-gpu-blocklist --use-gl=angle
     --use-angle=swiftshader --enable-unsafe-swiftshader`.
   - Right: the tundra and the map look as they did. The browser gives the canvas back, and says so
     by `contextrestored`.
   - Seen: there's no turf, and the land burns out to yellow, red and black. Each frame stays under
     the next, so every leaf and boulder leaves a row of copies, and real leaves can't be told from
     them. The map loses its island and its drifts. A reset on a winter's card smears the summer
     after it too. A reload cures it, but gives up a summer that's under way.

### For the owner to decide

- **Should every winter that isn't saved say so?** README.md says, "If there's no room to save, the
  game says so and goes on", but once that's dismissed, the next failure is silent. With winter 1
  saved, fill the site's storage, play to winter 2, and click Dismiss. Winter 3's card has no
  warning, just as when saving works again, and a reload offers "Continue from winter 1".
- **Should Space press "Take back" when that button has the focus?** It curls instead, which begins
  a new roll. Hatch on island 7, roll for two days, and reach the button by Shift+Tab. Press Space,
  and then Enter. The take-back is spent on June 17 under 140 cm, and not June 15 under 55.
- **Should a crawl key that's already down count on waking?** Hold ↑ on a winter's card, and press
  Enter, which ends ↑'s repeating. Four days later, the caterpillar hasn't moved. It's like the held
  Space in the first bug below.

### Tried, and found right

- The title, a summer, a winter, the flight and the ending on 352 sizes of screen, from 320 by 320
  to 1920 by 1080. No panel or card overlaps another or leaves the screen, except on three sizes up
  to 360 by 320. At 320 wide, the flight's caption loses 6 pixels of each margin, but no text.
- The moth stays on the screen through its whole flight, for six lives that the simple player
  lived, on three screens each.
- 300 lives of random crawls, rolls and take-backs, on islands from 0 to nearly a million. None got
  inside a boulder or made a summer that a save refuses. No boulder or shore lengthened a step by
  more than 12%.
- Letting go of the mouse over each button and outside the window. Escape on "Start over?" closes
  just that question, and leaves the game paused.
- Opening a second tab after a frost, and coming back: the summer is still there, paused.
- Full storage: a failed Mute doesn't hide the first warning about the life, and once there's room,
  the next frost saves all the winters.

## January 9, 2027, at a8f74b2

I played the built page in Chromium, with keys, a mouse and emulated fingers, and ran the rules on
many islands. No real phone or other browser was tried.

### Bugs

1. **A pause splits a roll, so B spends the summer's take-back and leaves you in the drift.**
   - Input: hatch on island 7, and hold Space from the first moment, with the key repeating as it
     does on a keyboard. After 1.2 seconds, click Pause and then Resume, without letting go of
     Space. A second later, press B.
   - Right: June 15, at 3 °C and 55 cm, as it is without the pause. The player curled up just once,
     and the ticket says that a take-back returns to the moment before that, and costs no days.
   - Seen: June 16, at 4 °C and about 120 cm, which is where it was paused, in six tries of six. The
     take-back is then used up, so the start of the roll can't be reached.
   - With P and Escape in place of the clicks, where Space no longer repeats, the caterpillar
     uncurls on resuming though Space is still down, and the offer runs out three days later.

2. **Pause and Mute ignore a tap while another finger is steering or curling.**
   - Input: on a touch screen of 390 by 700, hatch, and hold a finger on the tundra or on "Hold to
     curl". Tap Pause, or Mute, with a second finger.
   - Right: the game pauses, or the sound goes off. README.md gives those buttons to a finger,
     playing means holding a finger down, and "Take back" does work that way.
   - Seen: nothing happens, and the summer runs on, from June 16 to June 19 in the next three
     seconds. A tap works once the first finger has been lifted.

3. **On a short screen, the map covers the panel of leaves and growth.**
   - Input: hatch at 740 by 280, which is about what a phone of 360 by 740 leaves on its side, with
     its browser's bars showing.
   - Right: the panels don't cover each other, as they don't at 568 by 320.
   - Seen: the forecast covers 26 pixels of that panel, which hides "A sweet leaf gives 5" and half
     of both "in all" totals. They begin to overlap below 306 pixels.

### For the owner to decide

- **Should a take-back keep the leaves eaten since the roll?** README.md says that it does, which
  gives three free days of eating in each summer. On island 7, crawl for three days, to June 18 and
  10 growth. Tap Space, crawl on for just under three days, and press B. It's June 18 again, in the
  same place, with 20 growth.
- **Should B, P and M work on a keyboard without Latin letters?** With a Russian layout, W still
  crawls, but the B, P and M keys do nothing. The buttons are still there.
- **May an island have willows that can't be reached?** On 183 of islands 0 to 19,999, some leaves
  are across water from the hatching place, though the map shows them as sweet. The worst loses
  about a seventh, such as 44 of the 297 leaves on island 3397.
- **Should a save whose heading isn't a number be kept?** README.md said that it's read as due east.
  That's so for `"NaN"`, but `null`, `"east"` or `1e999` makes the whole save unreadable. Play
  doesn't write those, so I corrected README.md.

### Tried, and found right

- A whole life, with a take-back in each summer and a reload in each winter. Every card was the same
  after its reload, and the ending's table and totals agreed with the cards.
- The offer's last moment, Caps Lock, "Take back" by mouse with Space held, and Enter held on the
  title. The same crawl at 4, 60 and 144 frames a second. No note while muted, from thaw to flight.
- A new island hatched in a second tab, going Back to the page after the save has changed, and a
  browser that refuses storage.
- Double taps: on seven screens, no button that ends a life comes up under the one just tapped.
- "Take back" covers no panel on 22 screens, and stays clear of a fast ball on island 7 on three
  small ones, by a model of the camera.
- README.md's ball that skims water: no roll, from every 40 units of islands 0 to 199, stranded it.
