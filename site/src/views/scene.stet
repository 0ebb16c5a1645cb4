// The island from the sea, with the ferry on her way. It's only decoration.
pub view Scene() {
  <svg viewBox="0 0 1200 300" preserveAspectRatio="xMidYMax slice" aria-hidden="true">
    <circle class="sun" cx="735" cy="118" r="44"/>
    <path class="far" d="M790 212l70-44 44 14 72-62 50 36 46-22 70 42 58-20v56z"/>
    <path class="near" d="M930 214l60-20 70 4 60-22 80 10v28z"/>
    <path class="far" d="M0 212l70-30 60-12 96-110 58 52 44-30 102 96 70 34z"/>
    <path class="snow" d="M226 60l27 24-17-2-11 13-9-10-20 9z"/>
    <path class="near" d="M0 214v-34l90-26 70 14 90-36 90 34 90 16 70 12 50 20z"/>
    for x in [322, 354, 386, 418] {
      <g transform="translate({x} {190 + (x - 322) / 24})">
        <path class="wall" d="M0 0h22v15H0z"/>
        <path class="roof" d="M-2 1l5-9h16l5 9z"/>
        <path class="window" d="M4 4h4v5H4zM14 4h4v5h-4z"/>
      </g>
    }
    <path class="sea" d="M0 212h1200v88H0z"/>
    <path class="roof" d="M520 207h62v5h-4v10h-4v-10h-18v10h-4v-10h-32z"/>
    <path
      class="ripple"
      d="M90 244h70M250 272h46M420 250h90M690 226h90M712 240h52M860 274h80M1040 246h64"
    />
    <g class="ferry">
      <path class="ripple" d="M584 262h44M606 268h60"/>
      <path class="funnel" d="M668 222h11l-2-13h-8z"/>
      <path class="wall" d="M644 246v-13h12v-11h42l7 11h10l5 13z"/>
      <path class="hull" d="M632 245h106l-13 18h-88z"/>
      <path class="portholes" d="M651 239h60M663 228h32"/>
    </g>
  </svg>
}
