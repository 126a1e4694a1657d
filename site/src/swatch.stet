import ./draw/dyes { dyes_of }
import ./draw/motifs
import ./life/patterns { Pattern }

// A square of one pattern.
pub view Swatch(pattern: Pattern) {
  live dyes = dyes_of(pattern.colorway)

  <svg class="swatch" viewBox="-14 -14 28 28" role="img" aria-label={pattern.title()}>
    <rect x="-14" y="-14" width="28" height="28" rx="3" fill={@dyes.ground}/>
    <path d={motifs.outline(pattern.motif)} fill={@dyes.figure} fill-rule="evenodd"/>
  </svg>
}
