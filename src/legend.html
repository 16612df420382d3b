<g class='attack'><path class='run' d='M0,0H28'/><text class='note' x='36' y='4'>run</text></g>
<g class='safe' transform='translate(86)'><path class='pass' d='M0,0H28'/><text class='note' x='36' y='4'>safe pass</text></g>
<g class='risky' transform='translate(212)'><path class='pass' d='M0,0H28'/><text class='note' x='36' y='4'>risky pass</text></g>
<g transform='translate(344)'><path class='cross' d='M-5,-5L5,5M-5,5L5,-5'/><text class='note' x='14' y='4'>can be cut out here</text></g>
<g class='unreachable' transform='translate(502)'><path class='pass' d='M0,0H28'/><text class='note' x='36' y='4'>unreachable</text></g>
<g transform='translate(648)'><circle class='body defense' r='7'/><text class='note' x='14' y='4'>defender</text></g>
<g transform='translate(746)'><rect class='holding' y='-3' width='28' height='6' rx='3'/><text class='note' x='36' y='4'>has the ball</text></g>
<g class='defense' transform='translate(0,24)'><path class='run' d='M0,0H28'/><rect class='running defense' x='34' y='-5' width='18' height='10' rx='3'/><text class='note' x='60' y='4'>defender's run</text></g>
<g class='defense' transform='translate(212,24)'><path class='mark' d='M2,0H28'/><rect class='chasing mark' x='34' y='-5' width='18' height='10' rx='3'/><text class='note' x='60' y='4'>marking</text></g>
<g class='defense' transform='translate(380,24)'><path class='press' d='M0,0H30'/><rect class='chasing press' x='34' y='-5' width='18' height='10' rx='3'/><text class='note' x='60' y='4'>pressing</text></g>
