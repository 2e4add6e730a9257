<radialGradient id="slate" cx=".5" cy=".45" r=".75">
  <stop stop-color="#283236"/><stop offset="1" stop-color="#14191c"/>
</radialGradient>

<!-- The haze that years of wiping have left. -->
<filter id="haze" x="0" y="0" width="1" height="1" color-interpolation-filters="sRGB">
  <feTurbulence type="fractalNoise" baseFrequency=".0013 .0028" numOctaves="5" seed="4"/>
  <feColorMatrix values="0 0 0 0 .85  0 0 0 0 .9  0 0 0 0 .9  .2 0 0 0 -.075"/>
  <feComposite in2="SourceAlpha" operator="in"/>
</filter>

<!-- A branch: the stick drags in streaks, skips over the slate's grain, and leaves dust around it. -->
<filter id="dragged" filterUnits="userSpaceOnUse" x="-1500" y="-1850" width="3000" height="2400" color-interpolation-filters="sRGB">
  <feTurbulence type="fractalNoise" baseFrequency=".4" numOctaves="2" seed="2" result="grain"/>
  <feTurbulence type="fractalNoise" baseFrequency=".24 .012" numOctaves="2" seed="9"/>
  <feComposite in2="grain" operator="arithmetic" k2=".5" k3=".5"/>
  <feColorMatrix values="0 0 0 0 0  0 0 0 0 0  0 0 0 0 0  0 0 0 3.8 -1.04" result="tooth"/>
  <feDisplacementMap in="SourceGraphic" in2="grain" scale="1.3" xChannelSelector="R" yChannelSelector="G"/>
  <feComposite in2="tooth" operator="in" result="stroke"/>
  <feGaussianBlur in="SourceGraphic" stdDeviation="1.1"/>
  <feComponentTransfer><feFuncA type="table" tableValues="0 .17 .22 .22 .2 .18 .14 .1"/></feComponentTransfer>
  <feComposite in2="tooth" operator="in" result="powder"/>
  <feGaussianBlur in="SourceGraphic" stdDeviation="15"/>
  <feComponentTransfer><feFuncA type="table" tableValues="0 .1 .11 .11 .1 .09 .08 .06"/></feComponentTransfer>
  <feComposite in2="tooth" operator="in" result="dust"/>
  <feMerge><feMergeNode in="dust"/><feMergeNode in="powder"/><feMergeNode in="stroke"/></feMerge>
</filter>

<!-- Finer work, done with the point of the stick on a spot that was wiped clean for it. -->
<filter id="pointed" filterUnits="userSpaceOnUse" x="-1500" y="-1850" width="3000" height="2400" color-interpolation-filters="sRGB">
  <feTurbulence type="fractalNoise" baseFrequency=".55" numOctaves="2" seed="5" result="grain"/>
  <feColorMatrix values="0 0 0 0 0  0 0 0 0 0  0 0 0 0 0  0 0 0 2.2 -.14" result="tooth"/>
  <feComposite in="SourceGraphic" in2="tooth" operator="in" result="stroke"/>
  <feGaussianBlur in="SourceAlpha" stdDeviation="1.5"/>
  <feColorMatrix values="0 0 0 0 .11  0 0 0 0 .14  0 0 0 0 .15  0 0 0 1.7 0"/>
  <feComposite in="stroke"/>
</filter>

<!-- Chalk that has been rubbed with a thumb or a rag. -->
<filter id="rubbed" filterUnits="userSpaceOnUse" x="-1500" y="-1850" width="3000" height="2400" color-interpolation-filters="sRGB">
  <feTurbulence type="fractalNoise" baseFrequency=".02 .22" numOctaves="3" seed="7"/>
  <feColorMatrix values="0 0 0 0 0  0 0 0 0 0  0 0 0 0 0  0 0 0 2.2 -.4" result="tooth"/>
  <feGaussianBlur in="SourceGraphic" stdDeviation="9 3"/>
  <feComposite in2="tooth" operator="in"/>
</filter>

<g id="sore-paw" transform="translate(17 0) rotate(55)" stroke-linecap="round">
  <path d="M-6 6C-9-3 9-3 6 6 4 10-4 10-6 6Z"/>
  <path d="M-10 2-13-2M-6-5-8-11M-1-6-1-14M4-6 6-12M8-3 11-7" fill="none" stroke-width="3.2"/>
  <path d="M-13-17-18-25M0-21 0-31M12-18 17-26" fill="none" stroke="#f8705e" stroke-width="2.2"/>
</g>
