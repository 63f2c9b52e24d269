import ../picture/pose { pips_of }
import ../rules/die { Face }
import ../rules/scene { Party }

// A small, flat picture of one face of a die.
pub view FaceIcon(face: Face, party: Party) {
  <svg class="face party-{party.name}" viewBox="-20 -20 40 40" role="img" aria-label="{face}">
    <rect x="-20" y="-20" width="40" height="40" rx="8"/>
    for i, (row, column) in pips_of(face) key i { <circle cx={row * 10} cy={column * 10} r="4"/> }
  </svg>
}
