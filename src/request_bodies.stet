// What both a subscriber and support may send.
import json { Json }
import ./evidence { Network }
import ./places { SecondPlace }

pub data NewHome is Json { network: Network }

pub data NewPlace is Json { network: Network, device: Text? = none }

pub fn NewPlace.place(self) -> SecondPlace { SecondPlace { network: @network, device: @device } }
