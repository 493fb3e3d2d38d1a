// The common list of kinds and abilities.
import ../../src/catalog
import ./layout { Shell }

view CatalogScreen() at "/abilities" in Shell {
  live kinds = await Server.catalog.list()

  <h1>"The common list"</h1>
  for kind in @kinds { <h2>{kind.wording.name}</h2> }
}

view Home() at "/" in Shell { <h1>"Ready for the shared library"</h1> }
