<svg xmlns="http://www.w3.org/2000/svg" viewBox="0 0 32 32">
  <rect width="32" height="32" rx="7" fill="#0c2233"/>
  <path d="M11 6 26 11 21 26 6 21Z" fill="#17607a" stroke="#bef5f0" stroke-width="1.5"/>
  <circle cx="11" cy="6" r="3.5" fill="#ff8f7a"/>
  <circle cx="26" cy="11" r="3.5" fill="#b7f26b"/>
  <circle cx="21" cy="26" r="3.5" fill="#6cc8ff"/>
  <circle cx="6" cy="21" r="3.5" fill="#d7a2ff"/>
</svg>
