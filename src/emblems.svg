<defs>
<!-- Each emblem lies within 50 units of the origin. It inherits its fill and its outline. -->
<g id="anchor">
<path fill-rule="evenodd" d="M0-49A9 9 0 0 0 0-31A9 9 0 0 0 0-49ZM0-44A4 4 0 0 0 0-36A4 4 0 0 0 0-44Z"/>
<path d="M-4-32H4V33C14 32 23 27 27 18L20 17 36 2 39 24 33 21C28 34 14 41 0 48C-14 41-28 34-33 21L-39 24-36 2-20 17-27 18C-23 27-14 32-4 33Z"/>
<rect x="-24" y="-26" width="48" height="8" rx="3"/>
</g>
<path id="annulet" fill-rule="evenodd" d="M0-44A44 44 0 0 0 0 44A44 44 0 0 0 0-44ZM0-28A28 28 0 0 0 0 28A28 28 0 0 0 0-28Z"/>
<path id="crescent" d="M-20-40A45 45 0 1 0 20-40A33 33 0 1 1-20-40Z"/>
<g id="moline">
<path d="M-6-6V-26C-6-34-14-37-21-32C-20-47-6-48 0-38C6-48 20-47 21-32C14-37 6-34 6-26V-6H26C34-6 37-14 32-21C47-20 48-6 38 0C48 6 47 20 32 21C37 14 34 6 26 6H6V26C6 34 14 37 21 32C20 47 6 48 0 38C-6 48-20 47-21 32C-14 37-6 34-6 26V6H-26C-34 6-37 14-32 21C-47 20-48 6-38 0C-48-6-47-20-32-21C-37-14-34-6-26-6Z"/>
</g>
<g id="crown">
<path d="M-32 20-41-17-27 1-21-25-10-2 0-32 10-2 21-25 27 1 41-17 32 20Z"/>
<circle cx="-41" cy="-18" r="4"/><circle cx="-21" cy="-26" r="4.5"/><circle cy="-34" r="5.5"/><circle cx="21" cy="-26" r="4.5"/><circle cx="41" cy="-18" r="4"/>
<rect x="-34" y="17" width="68" height="14" rx="3"/>
<path d="M-22 24l3-3 3 3-3 3ZM-3 24l3-3 3 3-3 3ZM16 24l3-3 3 3-3 3Z"/>
</g>
<g id="dragon">
<path d="M-8 2C-6-12-2-26 4-35L1-46 9-40C22-39 34-33 42-24C36-24 33-21 34-17C38-14 43-10 46-4C39-7 33-5 32 1C26-3 19-1 16 6L6 14Z"/>
<path fill="none" d="M7-36Q24-29 34-17M7-36Q24-20 32 1M7-36Q15-16 16 6"/>
<path d="M-14 12-25 18-31 14-33 9-35 14-42 13-38 18-42 22-35 22-25 26-8 20Z"/>
<path d="M-12-37-4-45-16-40C-20-41-24-39-27-35L-38-31-37-26-25-26-34-20-31-17C-26-19-21-21-18-24C-14-18-26-10-25 3C-24 18-8 27 10 24C22 22 31 18 31 25C31 30 27 34 22 36L20 30 8 44 25 42 23 40C33 37 40 29 38 21C35 9 22 14 12 9C4 5-4 2-9 0C-12-8-4-16-5-24L0-26-6-30-2-35-9-34Z"/>
<path d="M-9 14C-12 22-7 27-3 30L-7 36-14 34-21 35-15 38-19 42-11 41-9 46-3 42 6 29C2 26 6 21 5 15"/>
<path fill="none" d="M-23-6l7 2M-25 2l8 0M-23 10l7-2"/>
<circle cx="-21" cy="-33" r="0.9"/>
</g>
<g id="eagle">
<g id="eagle-side">
<path d="M6-10C14-8 20-14 19-24C18-33 22-40 29-39L36-31 30-30 43-22 34-21 47-11 35-12 47 1 34-3 42 12 29 3 32 17 22 6 21 17 14 7 6 8Z"/>
<path fill="none" d="M10 0C22 2 29-10 26-30"/>
<path d="M8 8C15 14 19 19 19 24L25 28 34 25 29 31 33 35 26 34 23 41 21 32 15 28C10 27 6 23 3 18Z"/>
</g>
<use href="#eagle-side" transform="scale(-1 1)"/>
<path d="M-4 20-15 41-7 38 0 49 7 38 15 41 4 20Z"/>
<path d="M0 27C-8 20-13 4-11-8L-7-17-10-17-6-24-6-30-14-30-12-33-19-32C-20-39-15-42-10-42C-6-47 2-47 5-44L11-44 7-38 11-33 7-31 11-24 7-24 10-17 7-17 11-8C13 4 8 20 0 27Z"/>
<path fill="none" d="M-7-6q3.5 5 7 0q3.5 5 7 0M-7 3q3.5 5 7 0q3.5 5 7 0M-3.5 12q3.5 5 7 0"/>
<circle cx="-5" cy="-39" r="0.9"/>
</g>
<g id="fish">
<path d="M-16-16-4-33 4-26 16-25 14-10ZM-10 16 2 30 4 16ZM12 11 23 21 22 6Z"/>
<path d="M-48 0C-36-22-2-26 27-6L44-20C42-10 40-5 37 0C40 5 42 10 44 20L27 6C-2 26-36 22-46 5L-39 2Z"/>
<path fill="none" d="M-26-14Q-17 0-26 14M-10-11q5 4 0 8q5 4 0 8q5 4 0 8M1-8q5 4 0 8q5 4 0 8M12-4q5 4 0 8"/>
<circle cx="-33" cy="-4" r="1.6"/>
</g>
<g id="fleur">
<path id="fleur-side" d="M5 12C6-6 14-21 28-21C44-20 47 2 32 9C35 0 30-6 24-5C17-4 14 4 14 12V18C15 25 20 28 26 25C25 38 8 38 5 18Z"/>
<use href="#fleur-side" transform="scale(-1 1)"/>
<path d="M0-49C16-34 15-20 8-8C5-2 4 6 4 18C5 27 9 31 8 36L0 48-8 36C-9 31-5 27-4 18C-4 6-5-2-8-8C-15-20-16-34 0-49Z"/>
<rect x="-18" y="10" width="36" height="9" rx="4"/>
</g>
<path id="heart" d="M0-21C8-43 42-39 42-12C42 10 16 24 0 46C-16 24-42 10-42-12C-42-39-8-43 0-21Z"/>
<g id="key">
<path d="M4-40H-24V-33H-16V-28H-24V-21H-16V-16H-24V-9H4Z"/>
<rect x="-4.5" y="-48" width="9" height="64" rx="3"/>
<path fill-rule="evenodd" d="M0 12C9 12 11 17 11 19C25 19 25 39 11 39C10 51-10 51-11 39C-25 39-25 19-11 19C-11 17-9 12 0 12ZM0 21 -9 29 0 39 9 29Z"/>
<rect x="-9" y="6" width="18" height="6" rx="3"/>
</g>
<g id="lion">
<path d="M16 16C30 18 37 8 32-4C29-11 26-16 28-21C21-24 21-33 27-39C27-34 30-33 34-35C33-31 36-29 39-29C38-23 35-21 32-20C31-16 35-11 37-5C43 11 32 23 17 21Z"/>
<path d="M-8-16-23-16-29-23C-28-27-29-29-31-31L-33-27-38-30-38-25-43-23-38-20-35-18-27-8-10-3Z"/>
<path d="M8 10C0 10-10 11-13 16L-14 24-23 24-28 20-29 25-35 25-31 29-34 34-27 33-22 31-6 32-6 24C0 26 8 24 12 20Z"/>
<path d="M-14-12C-14 0-2 6 4 12C-1 18 0 27 9 30L15 33 12 39 6 38 0 40 4 43 1 47 9 47 16 46 25 31 19 26C23 18 20 10 15 4C11-2 12-12 8-20Z"/>
<path d="M0-10C-8-8-14-2-21-1L-34-4-38-9-40-4-46-5-43 0-47 4-41 5-34 4-26 6-24 11-20 8C-10 8-2 5 4-1"/>
<path d="M-8-43C0-47 6-42 12-42Q11-38 8-37Q12-32 17-31Q14-28 11-29Q13-23 18-20Q14-18 11-20Q11-14 14-10Q10-9 8-12Q6-6 7-2Q3-4 2-8Q1-3-3 0Q-6-3-6-8Q-9-4-14-4Q-12-7-13-11L-19-11Q-16-14-16-18L-16-25Z"/>
<path d="M-3-41-2-48-8-43C-12-44-15-42-17-40L-25-39C-27-37-26-34-25-33L-17-32Q-14-30-17-29L-24-27-22-23C-14-21-8-23-5-27C-2-31-1-37-3-41Z"/>
<path fill="none" d="M-15-38l4-1M3-33q3 5 2 9M-2-22q2 5 0 9M-9-18q1 3-1 5"/>
</g>
<path id="lozenge" d="M0-49 34 0 0 49-34 0Z"/>
<g id="martlet">
<path d="M-14 14-17 31-11 27-7 30-3 16ZM-2 14-1 31 4 26 9 28 8 14Z"/>
<path d="M-44-19-33-23C-29-34-13-33-10-20C-6-12 10-6 22 4L47 12 35 15 43 24 16 17C-6 25-30 16-31-4C-31-9-31-13-33-15Z"/>
<path d="M-18-8C-6-16 16-10 42-4L28 0 33 4C14 12-12 16-19 0"/>
<circle cx="-25" cy="-22" r="1.3"/>
</g>
<path id="mullet" d="M0-49 11.8-16.2 46.6-15.1 19 6.2 28.8 39.6 0 20-28.8 39.6-19 6.2-46.6-15.1-11.8-16.2Z"/>
<g id="octofoil">
<path id="octofoil-pair" d="M0-48C17-34 8-20 0-8C-8-20-17-34 0-48ZM0 48C17 34 8 20 0 8C-8 20-17 34 0 48Z"/>
<use href="#octofoil-pair" transform="rotate(45)"/><use href="#octofoil-pair" transform="rotate(90)"/><use href="#octofoil-pair" transform="rotate(135)"/>
<circle r="9"/>
</g>
<g id="rose">
<path d="M7.7 -26.9 28.8 -39.6 23.2 -15.7ZM28 -1 46.6 15.1 22.1 17.2ZM9.6 26.3 0 49 -9.6 26.3ZM-22.1 17.2 -46.6 15.1 -28 -1.0ZM-23.2 -15.7 -28.8 -39.6 -7.7 -26.9Z"/>
<path d="M0 0 -18.2 -25.1C-26.1 -40.3 -10.6 -49.9 0 -41.0C10.6 -49.9 26.1 -40.3 18.2 -25.1ZM0 0 18.2 -25.1C30.2 -37.3 44.2 -25.5 39 -12.7C50.7 -5.3 46.4 12.4 29.5 9.6ZM0 0 29.5 9.6C44.8 17.2 37.9 34.1 24.1 33.2C20.7 46.6 2.5 47.9 0 31.0ZM0 0 0 31.0C-2.5 47.9 -20.7 46.6 -24.1 33.2C-37.9 34.1 -44.8 17.2 -29.5 9.6ZM0 0 -29.5 9.6C-46.4 12.4 -50.7 -5.3 -39 -12.7C-44.2 -25.5 -30.2 -37.3 -18.2 -25.1Z"/>
<circle r="15"/>
<circle r="7"/>
</g>
<circle id="roundel" r="43"/>
<g id="sun">
<path id="sun-rays" d="M0-49 7-20 20-7 49 0 20 7 7 20 0 49-7 20-20 7-49 0-20-7-7-20Z"/>
<use href="#sun-rays" transform="rotate(22.5) scale(.84)"/><use href="#sun-rays" transform="rotate(67.5) scale(.84)"/><use href="#sun-rays" transform="rotate(45)"/>
<circle r="22"/><circle r="16"/>
</g>
<g id="sword">
<path d="M0-49 7-36V20H-7V-36Z"/><path d="M0-34V18"/>
<rect x="-4" y="22" width="8" height="17"/><circle cy="42" r="6"/>
<path d="M-23 14Q0 21 23 14L24 22Q0 28-24 22Z"/>
</g>
<g id="tower">
<path d="M-18-18H18L21 30H27V40H-27V30H-21Z"/>
<path d="M-26-40H-15V-31H-6V-40H6V-31H15V-40H26V-22L18-15H-18L-26-22Z"/>
<path fill="#2a272b" d="M-8 40V24A8 8 0 0 1 8 24V40ZM-10 3V-6H-7V3ZM7 3V-6H10V3Z"/>
<path fill="none" d="M-19 9H19M-21 30H-8M8 30H21"/>
</g>
<g id="tree">
<path d="M-5 5C-4 24-6 34-22 41L-8 40 0 48 8 40 22 41C6 34 4 24 5 5Z"/>
<path d="M0 13C-6 20-19 20-22 12C-37 15-44 1-36-8C-45-18-36-32-25-29C-25-41-14-44-9-40C-6-50 6-50 9-40C14-44 25-41 25-29C36-32 45-18 36-8C44 1 37 15 22 12C19 20 6 20 0 13Z"/>
<path fill="none" d="M-26-8q5 6 10 0M-17-25q5 6 10 0M7-25q5 6 10 0M-5-9q5 6 10 0M16-8q5 6 10 0"/>
</g>
</defs>
