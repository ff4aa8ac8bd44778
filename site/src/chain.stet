// Draws a chain of stand-ins, from the absent person to whoever is responsible.
import ../../src/routing { Route }
import ./wording

pub view Chain(route: Route) {
  <ol class="chain" aria-label="Chain of stand-ins">
    for i, name in route.passed key i { <li>{name}</li> }
    if wording.fallback(route) is some(reason) {
      <li><span class="badge warning">{reason}</span></li>
      <li><strong>"{route.responsible.name} (supervisor)"</strong></li>
      if route.is_unattended {
        <li><span class="badge danger">"Away too, so nobody is here"</span></li>
      }
    } else {
      <li><strong>{route.responsible.name}</strong></li>
    }
  </ol>
}
