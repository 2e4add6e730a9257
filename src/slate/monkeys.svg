<!-- A monkey is about 100 tall, and has the tip of its branch at the origin. -->
<g id="head">
  <circle cx="-21" cy="-3" r="8"/><circle cx="21" cy="-3" r="8"/>
  <path d="M-19 2Q-21-16-6-19L0-27 3-19Q21-18 19 2 17 19 0 19-17 19-19 2Z"/>
  <path d="M0-7C-6-16-19-9-12 3-17 19 17 19 12 3 19-9 6-16 0-7Z" fill="#fffaf0" stroke-width="1.2"/>
  <path d="M-10-2q3.5-5 7 0M3-2q3.5-5 7 0M-7 7q7 7 14 0" fill="none" stroke-width="2.2"/>
</g>
<g id="pose-munching">
  <path d="M12-6C48 4 54-22 44-36S24-40 34-30" class="tail"/>
  <path d="M0-54C22-52 27 0 0 0-27 0-22-52 0-54Z"/>
  <path d="M-8-6-24-22-24-1h-6M8-6 24-22 24-1h6M-12-46-25-34-8-42M12-46 25-34 8-42" class="limb"/>
  <use href="#head" y="-69"/>
</g>
<g id="pose-dangling">
  <path d="M-12-4C-34 4-26 26-36 38S-56 30-46 26" class="tail"/>
  <path d="M0-52C22-50 26 0 0 0-24 0-20-50 0-52Z"/>
  <path d="M0-6 10 2 7 22h6M8-8 24-2 27 18h6M-10-44-26-26-26-4M10-44 30-38 27-54" class="limb"/>
  <use href="#head" transform="translate(2 -66) rotate(10)"/>
</g>
<g id="pose-lounging">
  <path d="M18-4C36 4 30 24 40 32S56 22 48 18" class="tail"/>
  <ellipse cx="0" cy="-19" rx="28" ry="19" transform="rotate(18 0 -19)"/>
  <path d="M18-10 38-30 46-4h7M16-18 30-40 50-34l3-6M-12-30 4-48 0-62" class="limb"/>
  <use href="#head" transform="translate(-29 -45) rotate(-24)"/>
</g>
<g id="pose-toasting">
  <path d="M-12-6C-46 0-44-30-38-48S-56-66-52-50" class="tail"/>
  <path d="M0-54C24-50 28 0 0 0-26 0-20-52 0-54Z"/>
  <path d="M-6-5-22-14-20-1h-7M8-6 26-20 28-1h7M12-46 33-52 38-70M-12-45-25-30-12-22" class="limb"/>
  <use href="#head" transform="translate(-2 -68) rotate(-12)"/>
</g>
<g id="pose-hanging">
  <path d="M-22 62C-46 70-56 50-48 38S-32 36-40 44" class="tail"/>
  <ellipse cx="-8" cy="52" rx="17" ry="22"/>
  <path d="M1 38 10 20 0 0M-2 68 12 74 8 88M-12 70-8 84-16 94M-18 40-34 48-34 34" class="limb"/>
  <use href="#head" transform="translate(-17 16) rotate(-16) scale(.95)"/>
</g>

<!-- A fruit is about 30 wide, has its middle at the origin, and takes its chalk's color. -->
<g id="fruit-wedge" fill="currentColor">
  <path d="M-18-7A18 18 0 0 0 18-7Z" fill="#8fd48a"/><path d="M-14-7A14 14 0 0 0 14-7Z" stroke="none"/>
  <path d="M-7-3v1.5M0 0v1.5M7-3v1.5" stroke-width="2"/>
</g>
<g id="fruit-crescent" fill="currentColor">
  <path d="M-17-11C-16 14 12 16 19-3 8 4-8 1-13-11Z"/><path d="M-13-4Q-4 10 13 2" stroke-width=".6"/>
</g>
<g id="fruit-cluster" fill="currentColor">
  <circle cy="-7" r="7.5"/><circle cx="-7.5" cy="4" r="7.5"/><circle cx="7.5" cy="4" r="7.5"/>
</g>
<g id="fruit-spiky" fill="currentColor">
  <path d="M0-18 4-12 10-16 11-9 18-8 14-2 19 3 13 6 14 13 7 11 3 17-2 12-8 16-10 9-17 8-14 2-19-3-12-6-13-13-5-12Z"/>
  <path d="M-8-2l2-4 2 4M3-3l2-4 2 4M-4 7l2-4 2 4M5 6l2-4 2 4" fill="none" stroke-width="1"/>
</g>
<g id="fruit-oval" fill="currentColor">
  <path d="M12-10C22 2 4 16-16 9-16-4 0-18 12-10Z"/><path d="M11-10Q6-20-4-17 2-9 11-10Z" fill="#8fd48a"/>
</g>
<g id="fruit-round" fill="currentColor">
  <circle r="12"/><path d="M-9-8 -3-13 0-18 3-13 9-8 0-6Z" fill="#8fd48a"/>
</g>
