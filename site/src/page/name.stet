// A bird's name, which takes the viewer to that bird.
import ../life/courtship { FemaleId }
import ../life/names { name_of, name_of_female }
import ../rules/places { BirdId }
import ./attention

pub view MaleName(id: BirdId) {
  <button class="link name" on.click={attention.go_to(:male(id))}>{name_of(id)}</button>
}

pub view FemaleName(id: FemaleId) {
  <button class="link name" on.click={attention.go_to(:female(id))}>{name_of_female(id)}</button>
}
