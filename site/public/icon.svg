<svg xmlns="http://www.w3.org/2000/svg" viewBox="-28 -30 56 56">
  <path d="M-24 8C-26-6-14-14-6-18C-8-25-2-26 0-22C2-26 8-25 6-18C14-14 26-6 24 8C23 18 12 20 0 20C-12 20-23 18-24 8ZM-5-16Q-11-11-13-4M0-16V-7M5-16Q11-11 13-4" fill="#f3e4c0" stroke="#4a3426" stroke-width="3" stroke-linecap="round"/>
</svg>
