<svg xmlns="http://www.w3.org/2000/svg" viewBox="0 0 32 32"><circle cx="16" cy="16" r="16" fill="#3a1d4d"/><circle cx="18" cy="19" r="5" fill="#ffc46b"/><path d="M4 24Q11 4 28 10" fill="none" stroke="#7fe3ff" stroke-width="2.5" stroke-linecap="round"/></svg>
