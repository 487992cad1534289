// Links to one version of a recipe.
import ../../share/version { Version }

pub fn at_desk(id: Str, version: Version) -> Href {
  "/desk/{id}?makes={version.makes}&measure={version.measure.name}"
}

pub fn in_cookbook(id: Str, version: Version) -> Href {
  "/recipes/{id}?makes={version.makes}&measure={version.measure.name}"
}
