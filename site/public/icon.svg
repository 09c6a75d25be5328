<svg xmlns="http://www.w3.org/2000/svg" viewBox="0 0 32 32">
  <path d="M5 5h22l3 22H19l-3-10-3 10H2z" fill="#fffaf0" stroke="#23141c" stroke-width="2" stroke-linejoin="round"/>
  <g fill="#e0303c"><circle cx="10" cy="11" r="2.6"/><circle cx="21" cy="11" r="2.6"/><circle cx="8.5" cy="21" r="2.6"/><circle cx="23.5" cy="21" r="2.6"/></g>
</svg>
