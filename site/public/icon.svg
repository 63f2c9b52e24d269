<svg xmlns="http://www.w3.org/2000/svg" viewBox="0 0 40 40"><rect width="40" height="40" rx="9" fill="#a8e0ff"/><path d="M10 30h0M20 20h0M30 10h0" stroke="#0d1120" stroke-width="9" stroke-linecap="round"/></svg>
