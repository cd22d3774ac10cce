# Reviews

## January 9, 2027, at a8f74b2

I played the built page in Chromium, with keys, a mouse and emulated fingers, and ran the rules on
many islands. No real phone or other browser was tried.

### Bugs

1. **A pause splits a roll, so B spends the summer's take-back and leaves you in the drift.**
   - Input: hatch on island 7, and hold Space from the first moment, with the key repeating as it
     does on a keyboard. After 1.2 seconds, click Pause and then Resume, without letting go of
     Space. A second later, press B.
   - Right: June 15, at 3 °C and 55 cm, as it is without the pause. The player curled up just once,
     and the ticket says that a take-back returns to the moment before that, and costs no days.
   - Seen: June 16, at 4 °C and about 120 cm, which is where it was paused, in six tries of six. The
     take-back is then used up, so the start of the roll can't be reached.
   - With P and Escape in place of the clicks, where Space no longer repeats, the caterpillar
     uncurls on resuming though Space is still down, and the offer runs out three days later.

2. **Pause and Mute ignore a tap while another finger is steering or curling.**
   - Input: on a touch screen of 390 by 700, hatch, and hold a finger on the tundra or on "Hold to
     curl". Tap Pause, or Mute, with a second finger.
   - Right: the game pauses, or the sound goes off. README.md gives those buttons to a finger,
     playing means holding a finger down, and "Take back" does work that way.
   - Seen: nothing happens, and the summer runs on, from June 16 to June 19 in the next three
     seconds. A tap works once the first finger has been lifted.

3. **On a short screen, the map covers the panel of leaves and growth.**
   - Input: hatch at 740 by 280, which is about what a phone of 360 by 740 leaves on its side, with
     its browser's bars showing.
   - Right: the panels don't cover each other, as they don't at 568 by 320.
   - Seen: the forecast covers 26 pixels of that panel, which hides "A sweet leaf gives 5" and half
     of both "in all" totals. They begin to overlap below 306 pixels.

### For the owner to decide

- **Should a take-back keep the leaves eaten since the roll?** README.md says that it does, which
  gives three free days of eating in each summer. On island 7, crawl for three days, to June 18 and
  10 growth. Tap Space, crawl on for just under three days, and press B. It's June 18 again, in the
  same place, with 20 growth.
- **Should B, P and M work on a keyboard without Latin letters?** With a Russian layout, W still
  crawls, but the B, P and M keys do nothing. The buttons are still there.
- **May an island have willows that can't be reached?** On 183 of islands 0 to 19,999, some leaves
  are across water from the hatching place, though the map shows them as sweet. The worst loses
  about a seventh, such as 44 of the 297 leaves on island 3397.
- **Should a save whose heading isn't a number be kept?** README.md said that it's read as due east.
  That's so for `"NaN"`, but `null`, `"east"` or `1e999` makes the whole save unreadable. Play
  doesn't write those, so I corrected README.md.

### Tried, and found right

- A whole life, with a take-back in each summer and a reload in each winter. Every card was the same
  after its reload, and the ending's table and totals agreed with the cards.
- The offer's last moment, Caps Lock, "Take back" by mouse with Space held, and Enter held on the
  title. The same crawl at 4, 60 and 144 frames a second. No note while muted, from thaw to flight.
- A new island hatched in a second tab, going Back to the page after the save has changed, and a
  browser that refuses storage.
- Double taps: on seven screens, no button that ends a life comes up under the one just tapped.
- "Take back" covers no panel on 22 screens, and stays clear of a fast ball on island 7 on three
  small ones, by a model of the camera.
- README.md's ball that skims water: no roll, from every 40 units of islands 0 to 199, stranded it.
