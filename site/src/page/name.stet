// A bird's name, which takes the viewer to that bird.
import ../life/courtship { FemaleId }
import ../life/names { name_of_female, name_of_male }
import ../rules/places { MaleId }
import ./attention

pub view MaleName(id: MaleId) {
  <button class="link name" on.click={attention.go_to(:male(id))}>{name_of_male(id)}</button>
}

pub view FemaleName(id: FemaleId) {
  <button class="link name" on.click={attention.go_to(:female(id))}>{name_of_female(id)}</button>
}
