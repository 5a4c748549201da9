.told { display: grid; gap: .25rem; margin: 0; padding: 0; list-style: none; font-size: .9rem }
