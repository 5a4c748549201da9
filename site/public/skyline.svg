<svg xmlns="http://www.w3.org/2000/svg" viewBox="0 0 320 110">
  <circle cx="262" cy="30" r="19" fill="#efbd63"/>
  <path fill="#d6a877" d="M4 110V58H4q5-24 10 0H32q5-24 10 0H60q5-24 10 0V110z"/>
  <path fill="#55341e" d="M29 110V90q8-11 16 0v20zM21 66h4v7h-4zM49 66h4v7h-4z"/>
  <path fill="#c58a55" d="M70 110V28H70q5-24 10 0H90q5-24 10 0H110q5-24 10 0H130q5-24 10 0H150q5-24 10 0V110z"/>
  <path fill="#55341e" d="M107 110V90q8-11 16 0v20zM83 36h4v7h-4zM103 36h4v7h-4zM123 36h4v7h-4zM143 36h4v7h-4z"/>
  <path fill="#ad7042" d="M160 110V42H160q5-24 10 0H184q5-24 10 0H208q5-24 10 0H232q5-24 10 0V110z"/>
  <path fill="#55341e" d="M193 110V90q8-11 16 0v20zM175 50h4v7h-4zM199 50h4v7h-4zM223 50h4v7h-4z"/>
  <path fill="#d09c68" d="M242 110V62H242q5-24 10 0H274q5-24 10 0H306q5-24 10 0V110z"/>
  <path fill="#55341e" d="M271 110V90q8-11 16 0v20zM261 70h4v7h-4zM293 70h4v7h-4z"/>
  <path fill="none" stroke="#55341e" stroke-width="2" stroke-linejoin="round" d="M160 42l-4 13 8 10-7 12 5 11-2 10"/>
</svg>
